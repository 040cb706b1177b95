// Why the suspects that a frame lists are all that hides a banner, in the order of blame.
part of frame

spec fn is_drawn_part(page: Page, id: Int, part: Rect?) -> Bool {
  every x: Int, y: Int {
    (part is some(rect) and rect.has(x, y)) == is_drawn_at(page, id, x, y)
  }
}

spec fn is_cover(page: Page, cover: Suspect) -> Bool {
  cover.obstacle.effect is :cover
    and page.elements.get(cover.element) is some(element)
    and not element.is_transparent
    and is_drawn_part(page, cover.element, cover.obstacle.rect)
}

spec fn is_before(page: Page, a: Int, b: Int) -> Bool {
  is_painted_after(page, a, b) and not is_painted_after(page, b, a)
}

spec fn is_listed_if_drawn(page: Page, covers: [Suspect], id: Int) -> Bool {
  (page.elements.get(id) is some(element) and element.is_transparent)
    or is_drawn_part(page, id, none)
    or any cover in covers { cover.element == id }
}

spec fn are_covers(page: Page, covers: [Suspect]) -> Bool {
  (every cover in covers { is_cover(page, cover) })
    and (every id in 0..page.elements.size { is_listed_if_drawn(page, covers, id) })
    and every i in 0..covers.size, j in i + 1..covers.size {
      is_before(page, covers[i].element, covers[j].element)
    }
}

// The obstacle hides just those of the banner's pixels that its element really does.
spec fn is_faithful(page: Page, banner: Int, suspect: Suspect) -> Bool {
  every x: Int, y: Int {
    if holds(page, banner, x, y) {
      suspect.obstacle.hides(x, y) == hides(page, suspect.culprit(), banner, x, y)
    }
  }
}

spec fn is_harmless(page: Page, banner: Int, culprit: Culprit) -> Bool {
  every x: Int, y: Int {
    not (holds(page, banner, x, y) and hides(page, culprit, banner, x, y))
  }
}

spec fn is_listed_if_hiding(
  page: Page,
  banner: Int,
  suspects: [Suspect],
  culprit: Culprit,
) -> Bool {
  is_harmless(page, banner, culprit) or any suspect in suspects { suspect.culprit() == culprit }
}

spec fn precedes(page: Page, a: Suspect, b: Suspect) -> Bool {
  is_blamed_before(page, a.culprit(), b.culprit())
    and not is_blamed_before(page, b.culprit(), a.culprit())
}

spec fn is_in_order(page: Page, suspects: [Suspect]) -> Bool {
  every i in 0..suspects.size, j in i + 1..suspects.size {
    precedes(page, suspects[i], suspects[j])
  }
}

spec fn are_suspects(page: Page, banner: Int, suspects: [Suspect]) -> Bool {
  (every suspect in suspects { is_faithful(page, banner, suspect) })
    and (every culprit: Culprit { is_listed_if_hiding(page, banner, suspects, culprit) })
    and is_in_order(page, suspects)
}
