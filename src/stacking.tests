import ./page { Element }

fn Page.add_layer(edit self, parent: Id, z: Int) -> Id {
  @add(Element { name: "layer", parent, z, width: 1, height: 1 })
}

test "a higher z is on top, and a tie goes to the later one" {
  var page = Page(1, 1)
  high = page.add_layer(viewport, 5)
  first = page.add_layer(viewport, 0)
  second = page.add_layer(viewport, 0)
  low = page.add_layer(viewport, -5)
  expect Stacking(page).topmost_first == [high, second, first, low, viewport]
}

test "a child stays with its parent, whatever its z" {
  var page = Page(1, 1)
  main = page.add_layer(viewport, 0)
  header = page.add_layer(viewport, 1)
  badge = page.add_layer(main, 9999)
  logo = page.add_layer(header, -9999)

  stacking = Stacking(page)
  expect stacking.topmost_first == [logo, header, badge, main, viewport]
  expect stacking.is_over(header, badge) and stacking.is_over(logo, main)
  expect not stacking.is_over(badge, main) and not stacking.is_over(main, badge)
  expect not stacking.is_over(main, main)
}
