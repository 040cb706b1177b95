// What the tests of frames and of groups share: a banner to look at, and its view in words.
import ./frame { Frame }
import ./grouping { Groups }
import ./page { Anchor, Element, Id, Page, viewport }
import ./ranking { Ranking }

// It's 10 pixels square, at its parent's corner.
pub fn add_banner(
  edit page: Page,
  name: Str,
  parent: Id = viewport,
  anchor: Anchor = :scrolling,
) -> Id {
  page.add(Element { name, parent, width: 10, height: 10, anchor, is_banner: true })
}

// The banner's visible pixels, and then its losses in the order of blame.
pub fn describe(page: Page, banner: Id, is_grouped: Bool = false) -> Text {
  ranking = Ranking(page)
  var view = Frame(page, ranking).sightline(banner).view()
  Groups(page, ranking, is_grouped).merge(edit view, banner)

  var text = "{view.sight.visible} of {view.sight.area}"
  for loss in view.losses {
    name = page.elements[loss.culprit.element].name
    text.add(", {loss.pixels} {loss.culprit.effect.name} {name}")
  }

  text
}
