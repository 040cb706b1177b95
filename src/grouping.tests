import ./frame { Frame }
import ./page { Anchor, Element, Length, viewport }

// The top rows of a page that's 10 pixels square.
fn strip(name: Str, height: Length, parent: Id = viewport, anchor: Anchor = :scrolling) -> Element {
  Element { name, parent, width: 10, height, anchor }
}

fn Page.add_banner(edit self, name: Str, parent: Id = viewport, anchor: Anchor = :scrolling) -> Id {
  @add(Element { ..strip(name, 10, parent, anchor), is_banner: true })
}

fn charged(page: Page, banner: Id) -> Text {
  ranking = Ranking(page)
  groups = Groups(page, ranking)
  var view = Frame(page, ranking).sightline(banner).view()
  groups.merge(edit view, banner)
  parts = view.losses.map(loss => {
    "{loss.pixels} {loss.culprit.effect.name} {page.elements[loss.culprit.element].name}"
  })

  parts.join(", ")
}

test "a header isn't the cover of a banner inside it, but is still one cover of the others" {
  var page = Page(10, 10)
  outside = page.add_banner("outside")
  header = page.add(strip("header", 10, viewport, each(Anchor.fixed, Anchor.sticky(0))))
  inside = page.add_banner("inside", header)
  menu = page.add(strip("menu", 6, header))
  _ = page.add(strip("link", 3, menu))
  chat = page.add(strip("chat", 2, viewport, :fixed))
  _ = page.add(strip("close", 1, chat))
  expect charged(page, inside) == "20 cover chat, 10 cover link, 30 cover menu"
  expect charged(page, outside) == "20 cover chat, 80 cover header"
}

test "a fixed banner isn't its own cover" {
  var page = Page(10, 10)
  banner = page.add_banner("sale", viewport, :fixed)
  _ = page.add(strip("terms", 4, banner, :fixed))
  expect charged(page, banner) == "40 cover terms"
}

test "a banner's fixed dialog is one cover, but its sticky caption is none" {
  var page = Page(10, 10)
  banner = page.add_banner("sale")
  caption = page.add(strip("caption", 8, banner, :sticky(0)))
  _ = page.add(strip("tip", 5, caption, :fixed))
  dialog = page.add(strip("dialog", 2, banner, :fixed))
  _ = page.add(strip("close", 1, dialog))
  expect charged(page, banner) == "20 cover dialog, 30 cover tip"
}

test "a clip inside a header keeps its own name" {
  var page = Page(10, 10)
  header = page.add(strip("header", 8, viewport, :fixed))
  ticker = page.add(Element { ..strip("ticker", 6, header), clips: true })
  banner = page.add_banner("sale", ticker)
  expect charged(page, banner) == "40 clip ticker"
}

test "a sticky part of an outer banner pays for its fixed contents, wherever it's stacked" {
  var page = Page(10, 10)
  ad = page.add(Element { ..strip("ad", 10), z: 0, is_banner: true })
  caption = page.add(Element { ..strip("caption", 8, ad, :sticky(0)), z: each(-1, 2) })
  _ = page.add(strip("tip", 5, caption, :fixed))
  price = page.add_banner("price", ad)
  offer = page.add_banner("offer", ad, :fixed)
  page.apply(offer, :resize(none, 1))
  expect charged(page, price)
    == if page.elements[caption].z == 2 {
      "80 cover caption"
    } else {
      "10 cover offer, 40 cover caption"
    }

  expect charged(page, offer) == if page.elements[caption].z == 2 { "10 cover caption" } else { "" }
}
