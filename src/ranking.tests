import ./page { Anchor, Element }

fn Page.add_layer(edit self, parent: Id, z: Int?) -> Id {
  @add(Element { name: "layer", parent, z, width: 1, height: 1 })
}

test "a higher z is on top, and a tie goes to the later one" {
  var page = Page(1, 1)
  high = page.add_layer(viewport, 5)
  first = page.add_layer(viewport, 0)
  second = page.add_layer(viewport, 0)
  low = page.add_layer(viewport, -5)
  expect Ranking(page).topmost_first == [high, second, first, low, viewport]
}

test "a child stays with a parent that gives a z, whatever its own" {
  var page = Page(1, 1)
  main = page.add_layer(viewport, 0)
  header = page.add_layer(viewport, 1)
  badge = page.add_layer(main, 9999)
  logo = page.add_layer(header, -9999)

  ranking = Ranking(page)
  expect ranking.topmost_first == [logo, header, badge, main, viewport]
  expect ranking.lies_over(header, badge) and ranking.lies_over(logo, main)
  expect not ranking.lies_over(badge, main) and not ranking.lies_over(main, badge)
  expect not ranking.lies_over(main, main)
}

const wrapper = Element { name: "wrapper", width: 1, height: 1 }

test "what holds a high z, and what lets it rise" {
  (outer, holds_scrolling, holds_fixed) = each(
    (wrapper, false, false),
    (Element { ..wrapper, clips: true }, false, false),
    (Element { ..wrapper, is_banner: true }, true, false),
    (Element { ..wrapper, is_banner: true, z: 0 }, true, true),
    (Element { ..wrapper, z: 0 }, true, true),
    (Element { ..wrapper, z: -1 }, true, true),
    (Element { ..wrapper, anchor: :fixed }, true, true),
    (Element { ..wrapper, anchor: :sticky(0) }, true, true),
  )
  (anchor, is_held) = each(
    (Anchor.scrolling, holds_scrolling),
    (Anchor.sticky(0), holds_scrolling),
    (Anchor.fixed, holds_fixed),
  )
  var page = Page(1, 1)
  first = page.add(outer)
  plain = page.add_layer(first, none)
  popup = page.add(Element { ..wrapper, parent: plain, z: 1, anchor })
  later = page.add(Element { ..wrapper, anchor: :fixed })  // It's over any of the wrappers.
  expect Ranking(page).lies_over(popup, later) == not is_held
}

test "a z that isn't above 0 stays with its parent, and a missing one rises if it's pinned" {
  var page = Page(1, 1)
  plain = page.add_layer(viewport, none)
  z: Int? = each(none, 0, -1)
  anchor = each(Anchor.scrolling, Anchor.fixed, Anchor.sticky(0))
  popup = page.add(Element { ..wrapper, parent: plain, z, anchor })
  later = page.add_layer(viewport, none)
  top_two = if z is none and anchor is not :scrolling { [popup, later] } else { [later, popup] }
  expect Ranking(page).topmost_first == [top_two[0], top_two[1], plain, viewport]
}

test "what's pinned and has no z is between 0 and 1, and the later of two is on top" {
  var page = Page(1, 1)
  highest = page.add_layer(viewport, Int.max_value())
  one = page.add_layer(viewport, 1)
  first = page.add(Element { ..wrapper, anchor: each(Anchor.fixed, Anchor.sticky(0)) })
  second = page.add(Element { ..wrapper, anchor: each(Anchor.fixed, Anchor.sticky(0)) })
  zero = page.add(Element { ..wrapper, z: 0, anchor: :fixed })
  lowest = page.add_layer(viewport, Int.min_value())
  expect Ranking(page).topmost_first == [highest, one, second, first, zero, lowest, viewport]
}

test "what rises takes its contents along, and a tie goes by the page and not by the wrappers" {
  var page = Page(1, 1)
  left = page.add_layer(viewport, none)
  right = page.add_layer(viewport, none)
  cookies = page.add_layer(right, 5)
  chat = page.add_layer(left, 5)
  button = page.add_layer(cookies, 99)
  expect Ranking(page).topmost_first == [chat, button, cookies, right, left, viewport]
}
