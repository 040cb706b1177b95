import ./page { Element, Length, Offset }
import ./views { add_banner, describe }

fn block(name: Str, x: Offset, y: Offset, width: Length, height: Length) -> Element {
  Element { name, x, y, width, height }
}

test "blame goes to the viewport, then to clips, and then to the topmost cover" {
  var page = Page(100, 100)
  panel = page.add(Element { ..block("panel", -1, 0, 9, 100), clips: true })
  banner = page.add(Element { ..block("banner", -1, 0, 12, 10), parent: panel, is_banner: true })
  _ = page.add(Element { ..block("popup", -50, 0, 200, 2), z: 2 })
  _ = page.add(Element { ..block("header", -50, 0, 200, 5), z: 1 })
  expect describe(page, banner)
    == "40 of 120, 20 clip viewport, 20 clip panel, 16 cover popup, 24 cover header"
}

test "a banner isn't hidden by its own contents, by what's under it or by what's transparent" {
  var page = Page(100, 100)
  _ = page.add(block("backdrop", 0, 0, 100, 100))
  banner = add_banner(edit page, "banner")
  _ = page.add(Element { ..block("button", 0, 0, 5, 5), parent: banner })
  glass = page.add(Element { ..block("glass", 0, 0, 100, 100), is_transparent: true })
  expect describe(page, banner) == "100 of 100"

  _ = page.add(Element { ..block("sticker", 0, 0, 2, 2), parent: glass })
  expect describe(page, banner) == "96 of 100, 4 cover sticker"
}

test "only the unclipped part of a cover hides anything" {
  var page = Page(100, 100)
  banner = add_banner(edit page, "banner")
  drawer = page.add(Element { ..block("drawer", 0, 0, 3, 10), clips: true, is_transparent: true })
  _ = page.add(Element { ..block("menu", 0, 0, 50, 50), parent: drawer })
  expect describe(page, banner) == "70 of 100, 30 cover menu"

  page.apply(drawer, :resize(0, none))
  expect describe(page, banner) == "100 of 100"
}

test "a fixed element deep in a banner covers it, whatever its z and whatever is on top of it" {
  var page = Page(100, 100)
  banner = add_banner(edit page, "banner")
  row = page.add(Element { ..block("row", 0, 0, 1, 1), parent: banner, clips: true })
  _ = page.add(Element {
    ..block("terms", 0, 0, 3, 50),
    parent: row,
    z: each(-1, 0, 1),
    anchor: :fixed,
  })

  _ = page.add(Element { ..block("photo", 0, 0, 10, 10), parent: banner, z: each(-5, 5) })
  expect describe(page, banner) == "70 of 100, 30 cover terms"
}

test "a fixed element's contents cover the banner around it, where they aren't clipped" {
  var page = Page(100, 100)
  banner = add_banner(edit page, "banner")
  dialog = page.add(Element {
    ..block("dialog", 0, 0, 4, 10),
    parent: banner,
    anchor: :fixed,
    clips: true,
    is_transparent: true,
  })

  expect describe(page, banner) == "100 of 100"

  _ = page.add(Element { ..block("form", 0, 0, 50, 5), parent: dialog })
  expect describe(page, banner) == "80 of 100, 20 cover form"
}

test "a fixed banner keeps its own contents, and covers the banner that it's inside" {
  var page = Page(100, 100)
  outer = add_banner(edit page, "banner")
  inner = page.add(Element {
    ..block("inner", 0, 0, 5, 10),
    parent: outer,
    anchor: :fixed,
    is_banner: true,
  })

  z: Int? = each(none, 0)
  _ = page.add(Element { ..block("terms", 0, 0, 1, 10), parent: inner, z, anchor: :fixed })
  _ = page.add(Element { ..block("logo", 0, 0, 5, 2), parent: inner })
  expect describe(page, inner) == "40 of 50, 10 cover terms"
  top_two = if z is none { "10 cover terms, 8 cover logo" } else { "10 cover logo, 8 cover terms" }
  expect describe(page, outer) == "50 of 100, {top_two}, 32 cover inner"
}

test "reassigned losses are added up, and stand where the first of them did" {
  var page = Page(10, 10)
  banner = page.add(Element { name: "banner", width: 10, height: 10 })
  low = page.add(Element { name: "low", width: 10, height: 7 })
  middle = page.add(Element { name: "middle", width: 10, height: 3 })
  high = page.add(Element { name: "high", width: 10, height: 1 })
  ranking = Ranking(page)
  var view = Frame(page, ranking).sightline(banner).view()
  view.reassign([low, middle, low].map(element => Culprit { element, effect: :cover }))
  expect view.sight == Sight { visible: 30, area: 100 }
  expect view.losses.map(loss => (loss.culprit.element, loss.pixels)) == [(low, 50), (middle, 20)]
}

test "a fixed element at any depth covers the parts of each banner around it, and they never cover it" {
  var page = Page(100, 100)
  outer = page.add(Element { ..block("outer", 0, 0, 10, 10), z: 0, is_banner: true })
  middle = add_banner(edit page, "banner", outer)
  dialog =
    page.add(Element { ..block("dialog", 0, 0, 5, 10), parent: middle, z: -1, anchor: :fixed })
  offer = page.add(Element { ..block("offer", 0, 0, 2, 10), parent: dialog, is_banner: true })
  price = page.add(Element { ..block("price", 0, 0, 10, 10), parent: outer, z: 5, is_banner: true })
  _ = page.add(Element { ..block("badge", 0, 0, 10, 1), parent: outer, z: 9 })
  expect describe(page, offer) == "20 of 20"
  expect describe(page, price) == "45 of 100, 10 cover badge, 18 cover offer, 27 cover dialog"
}
