fn Page.corner(self, id: Id) -> (Int, Int) {
  rect = @place()[id].rect
  (rect.left, rect.top)
}

fn square(side: Length) -> Element { Element { name: "square", width: side, height: side } }

test "a child follows its parent's moves, and the scrolling of everything around it" {
  var page = Page(800, 600)
  carousel = page.add(Element { ..square(300), x: 10, y: 400, clips: true })
  strip = page.add(Element { ..square(900), parent: carousel })
  slide = page.add(Element { ..square(300), parent: strip, x: 300, y: 5 })
  expect page.corner(slide) == (310, 405)
  expect page.place()[slide].clipper == carousel

  page.apply(viewport, :scroll(none, 100))
  page.apply(carousel, :scroll(250, none))
  page.apply(carousel, :move(20, none))
  expect page.corner(carousel) == (20, 300)
  expect page.corner(slide) == (70, 305)
}

test "a change keeps what it leaves out, and a resize keeps the top left corner" {
  var page = Page(800, 600)
  banner = page.add(Element { ..square(50), x: 1, y: 2 })
  page.apply(banner, :resize(none, 70))
  page.apply(banner, :move(none, 9))
  page.apply(viewport, :resize(400, none))
  expect page.place().map(each => each.rect) == [Rect.at(0, 0, 400, 600), Rect.at(1, 9, 50, 70)]
}

test "a change that gives one value keeps the other" {
  before = Element { ..square(5), x: 1, y: 2, scroll_x: 3, scroll_y: 4, height: 6, clips: true }
  (change, after) = each(
    (Change.scroll(0, none), Element { ..before, scroll_x: 0 }),
    (Change.scroll(none, 0), Element { ..before, scroll_y: 0 }),
    (Change.move(0, none), Element { ..before, x: 0 }),
    (Change.move(none, 0), Element { ..before, y: 0 }),
    (Change.resize(0, none), Element { ..before, width: 0 }),
    (Change.resize(none, 0), Element { ..before, height: 0 }),
  )
  var page = Page(800, 600)
  panel = page.add(before)
  page.apply(panel, change)
  expect page.elements[panel] == after
}

test "a fixed element ignores its parent's position, scrolling and clip" {
  var page = Page(800, 600)
  panel = page.add(Element { ..square(100), x: 50, y: 50, clips: true })
  popup = page.add(Element { ..square(10), parent: panel, x: 7, y: 8, anchor: :fixed })
  page.apply(viewport, :scroll(30, 40))
  expect page.place()[popup] == Placement { rect: Rect.at(7, 8, 10, 10), clipper: viewport }
}

test "a sticky element scrolls, sticks, and then leaves with its parent" {
  var page = Page(800, 600)
  section = page.add(Element { ..square(1000), y: 200 })
  heading = page.add(Element { ..square(50), parent: section, anchor: :sticky(10) })
  header = page.add(Element { ..square(50), y: 30, anchor: :sticky(0) })

  (scroll, expected) = each((0, 200), (189, 11), (190, 10), (1140, 10), (1141, 9), (2000, -850))
  page.apply(viewport, :scroll(none, scroll))
  expect page.corner(heading) == (0, expected)
  expect page.corner(header) == (0, if scroll == 0 { 30 } else { 0 })
}

test "going without an element reaches contents that are fixed or have risen, and nothing else" {
  var page = Page(800, 600)
  wrapper = page.add(square(100))
  panel = page.add(Element { ..square(100), parent: wrapper, clips: true })
  _ = page.add(Element { ..square(10), parent: wrapper })
  popup = page.add(Element { ..square(10), parent: panel, anchor: :fixed })
  menu = page.add(Element { ..square(10), parent: panel, z: 5 })
  form = page.add(Element { ..square(10), parent: popup, is_banner: true })

  var expected = copy page.elements
  for id in [panel, popup, menu, form] { expected[id].is_transparent = true }
  expect page.without([panel]).elements == expected
  expect page.without([]) == page
}
