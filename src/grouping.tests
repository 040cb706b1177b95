import ./page { Anchor, Element, Length, viewport }
import ./views { add_banner, describe }

// The top rows of a page that's 10 pixels square.
fn strip(name: Str, height: Length, parent: Id = viewport, anchor: Anchor = :scrolling) -> Element {
  Element { name, parent, width: 10, height, anchor }
}

test "a header isn't the cover of a banner inside it, but is still one cover of the others" {
  var page = Page(10, 10)
  outside = add_banner(edit page, "outside")
  header = page.add(strip("header", 10, viewport, each(Anchor.fixed, Anchor.sticky(0))))
  inside = add_banner(edit page, "inside", header)
  menu = page.add(strip("menu", 6, header))
  _ = page.add(strip("link", 3, menu))
  chat = page.add(strip("chat", 2, viewport, :fixed))
  _ = page.add(strip("close", 1, chat))
  expect describe(page, inside, is_grouped: true)
    == "40 of 100, 20 cover chat, 10 cover link, 30 cover menu"
  expect describe(page, outside, is_grouped: true) == "0 of 100, 20 cover chat, 80 cover header"
}

test "a fixed banner isn't its own cover" {
  var page = Page(10, 10)
  banner = add_banner(edit page, "sale", viewport, :fixed)
  _ = page.add(strip("terms", 4, banner, :fixed))
  expect describe(page, banner, is_grouped: true) == "60 of 100, 40 cover terms"
}

test "a banner's fixed dialog is one cover, but its sticky caption is none" {
  var page = Page(10, 10)
  banner = add_banner(edit page, "sale")
  caption = page.add(strip("caption", 8, banner, :sticky(0)))
  _ = page.add(strip("tip", 5, caption, :fixed))
  dialog = page.add(strip("dialog", 2, banner, :fixed))
  _ = page.add(strip("close", 1, dialog))
  expect describe(page, banner, is_grouped: true) == "50 of 100, 20 cover dialog, 30 cover tip"
}

test "a clip inside a header keeps its own name" {
  var page = Page(10, 10)
  header = page.add(strip("header", 8, viewport, :fixed))
  ticker = page.add(Element { ..strip("ticker", 6, header), clips: true })
  banner = add_banner(edit page, "sale", ticker)
  expect describe(page, banner, is_grouped: true) == "60 of 100, 40 clip ticker"
}

test "a sticky part of an outer banner pays for its fixed contents, wherever it's stacked" {
  var page = Page(10, 10)
  ad = page.add(Element { ..strip("ad", 10), z: 0, is_banner: true })
  caption = page.add(Element { ..strip("caption", 8, ad, :sticky(0)), z: each(-1, 2) })
  _ = page.add(strip("tip", 5, caption, :fixed))
  price = add_banner(edit page, "price", ad)
  offer = add_banner(edit page, "offer", ad, :fixed)
  page.apply(offer, :resize(none, 1))
  expect describe(page, price, is_grouped: true)
    == if page.elements[caption].z == 2 {
      "20 of 100, 80 cover caption"
    } else {
      "50 of 100, 10 cover offer, 40 cover caption"
    }

  expect describe(page, offer, is_grouped: true)
    == if page.elements[caption].z == 2 { "0 of 10, 10 cover caption" } else { "10 of 10" }
}
