import ./page { Element, Length, Offset }

fn block(name: Str, x: Offset, y: Offset, width: Length, height: Length) -> Element {
  Element { name, x, y, width, height }
}

fn describe(page: Page, banner: Id) -> Text {
  stacking = Stacking(page)
  view = Frame(page, stacking).view(banner)
  var text = "{view.sight.visible} of {view.sight.area}"
  for loss in view.losses {
    text.add(
      ", {loss.pixels} {loss.culprit.effect.name} {page.elements[loss.culprit.element].name}"
    )
  }

  text
}

test "blame goes to the viewport, then to clips, and then to the topmost cover" {
  var page = Page(100, 100)
  panel = page.add(Element { ..block("panel", -1, 0, 9, 100), clips: true })
  banner = page.add(Element { ..block("banner", -1, 0, 12, 10), parent: panel })
  _ = page.add(Element { ..block("popup", -50, 0, 200, 2), z: 2 })
  _ = page.add(Element { ..block("header", -50, 0, 200, 5), z: 1 })
  expect describe(page, banner)
    == "40 of 120, 20 clip viewport, 20 clip panel, 16 cover popup, 24 cover header"
}

test "a banner isn't hidden by its own contents, by what's under it or by what's transparent" {
  var page = Page(100, 100)
  _ = page.add(block("backdrop", 0, 0, 100, 100))
  banner = page.add(block("banner", 0, 0, 10, 10))
  _ = page.add(Element { ..block("button", 0, 0, 5, 5), parent: banner })
  glass = page.add(Element { ..block("glass", 0, 0, 100, 100), is_transparent: true })
  expect describe(page, banner) == "100 of 100"

  _ = page.add(Element { ..block("sticker", 0, 0, 2, 2), parent: glass })
  expect describe(page, banner) == "96 of 100, 4 cover sticker"
}

test "only the unclipped part of a cover hides anything" {
  var page = Page(100, 100)
  banner = page.add(block("banner", 0, 0, 10, 10))
  drawer = page.add(Element { ..block("drawer", 0, 0, 3, 10), clips: true, is_transparent: true })
  _ = page.add(Element { ..block("menu", 0, 0, 50, 50), parent: drawer })
  expect describe(page, banner) == "70 of 100, 30 cover menu"

  page.apply(drawer, :resize(0, none))
  expect describe(page, banner) == "100 of 100"
}
