// Why the suspects that a frame lists are all that hides a banner, in the order of blame.
part of frame

spec fn is_drawn_part(page: Page, id: Int, part: Rect?) -> Bool {
  every x: Int, y: Int {
    (part is some(rect) and rect.has(x, y)) == is_drawn_at(page, id, x, y)
  }
}

spec fn is_cover(page: Page, cover: Suspect) -> Bool {
  cover.obstacle.effect is :cover
    and page.elements.get(cover.element) is some(element)
    and not element.is_transparent
    and is_drawn_part(page, cover.element, cover.obstacle.rect)
}

spec fn is_before(page: Page, a: Int, b: Int) -> Bool {
  is_painted_after(page, a, b) and not is_painted_after(page, b, a)
}

spec fn is_listed_if_drawn(page: Page, covers: [Suspect], id: Int) -> Bool {
  (page.elements.get(id) is some(element) and element.is_transparent)
    or is_drawn_part(page, id, none)
    or any cover in covers { cover.element == id }
}

spec fn are_covers(page: Page, covers: [Suspect]) -> Bool {
  (every cover in covers { is_cover(page, cover) })
    and (every id in 0..page.elements.size { is_listed_if_drawn(page, covers, id) })
    and every i in 0..covers.size, j in i + 1..covers.size {
      is_before(page, covers[i].element, covers[j].element)
    }
}

// Whether the covers from this one up to `end` are all in one layer.
spec fn is_run(layers: [Id], covers: [Suspect], at: Int, end: Int) -> Bool {
  0 <= at < end <= covers.size and every i in at..end {
    layers.get(covers[i].element) == layers.get(covers[at].element)
  }
}

spec fn are_layer_ends(layers: [Id], covers: [Suspect], ends: [Size]) -> Bool {
  ends.size == covers.size and every at, end in ends { is_run(layers, covers, at, end) }
}

// The obstacle hides just those of the banner's pixels that its element really does.
spec fn is_faithful(page: Page, banner: Int, suspect: Suspect) -> Bool {
  every x: Int, y: Int {
    if holds(page, banner, x, y) {
      suspect.obstacle.hides(x, y) == hides(page, suspect.culprit(), banner, x, y)
    }
  }
}

spec fn is_harmless(page: Page, banner: Int, culprit: Culprit) -> Bool {
  every x: Int, y: Int {
    not (holds(page, banner, x, y) and hides(page, culprit, banner, x, y))
  }
}

spec fn is_listed_if_hiding(
  page: Page,
  banner: Int,
  suspects: [Suspect],
  culprit: Culprit,
) -> Bool {
  is_harmless(page, banner, culprit) or any suspect in suspects { suspect.culprit() == culprit }
}

spec fn precedes(page: Page, a: Suspect, b: Suspect) -> Bool {
  is_blamed_before(page, a.culprit(), b.culprit())
    and not is_blamed_before(page, b.culprit(), a.culprit())
}

spec fn is_in_order(page: Page, suspects: [Suspect]) -> Bool {
  every i in 0..suspects.size, j in i + 1..suspects.size {
    precedes(page, suspects[i], suspects[j])
  }
}

spec fn are_suspects(page: Page, banner: Int, suspects: [Suspect]) -> Bool {
  (every suspect in suspects { is_faithful(page, banner, suspect) })
    and (every culprit: Culprit { is_listed_if_hiding(page, banner, suspects, culprit) })
    and is_in_order(page, suspects)
}

// Whether the suspects are the clips, and then all that may hide the banner of the first covers.
spec fn Frame.has_searched(
  self,
  banner: Int,
  clips: [Suspect],
  suspects: [Suspect],
  count: Int,
) -> Bool {
  0 <= count <= @covers.size
    and (every suspect in suspects { is_faithful(@page, banner, suspect) })
    and is_in_order(@page, suspects)
    and (every suspect in suspects, rest in @covers[count..] { precedes(@page, suspect, rest) })
    and (every clip in clips { suspects.has(clip) })
    and every done in @covers[..count] {
      is_listed_if_hiding(@page, banner, suspects, done.culprit())
    }
}

// What `exposure.measure` is given for a banner.
spec fn is_measured(
  page: Page,
  banner: Int,
  rect: Rect,
  suspects: [Suspect],
  obstacles: [Obstacle],
) -> Bool {
  page.is_placed(banner, Placement { rect, clipper: page.clipper_of(banner) })
    and are_suspects(page, banner, suspects)
    and obstacles.size == suspects.size
    and every at, suspect in suspects { obstacles[at] == suspect.obstacle }
}

proof fn clear_pixels_are_visible(
  page: Page,
  banner: Int,
  rect: Rect,
  suspects: [Suspect],
  obstacles: [Obstacle],
) {
  require is_measured(page, banner, rect, suspects, obstacles)
  claim exposure.clear_pixels(rect, obstacles) == pixels.visible_pixels(page, banner)

  prove every y in rect.top..rect.bottom, x in rect.left..rect.right {
    exposure.is_clear(obstacles, x, y) == pixels.is_visible(page, banner, x, y)
  }
}

proof fn taken_pixels_are_blamed(
  page: Page,
  banner: Int,
  rect: Rect,
  suspects: [Suspect],
  obstacles: [Obstacle],
  at: Int,
) {
  require is_measured(page, banner, rect, suspects, obstacles) and 0 <= at < suspects.size
  claim exposure.pixels_taken(rect, obstacles[..at], obstacles[at])
    == pixels.blamed_pixels(page, banner, suspects[at].culprit())

  prove every y in rect.top..rect.bottom, x in rect.left..rect.right {
    (exposure.is_clear(obstacles[..at], x, y) and obstacles[at].hides(x, y))
      == pixels.is_to_blame(page, suspects[at].culprit(), banner, x, y)
  } by {
    first_to_hide_is_to_blame(page, banner, suspects, at, x, y)
  }
}

proof fn first_to_hide_is_to_blame(
  page: Page,
  banner: Int,
  suspects: [Suspect],
  at: Int,
  x: Int,
  y: Int,
) {
  require are_suspects(page, banner, suspects) and 0 <= at < suspects.size
  require holds(page, banner, x, y) and is_on_grid(x, y)
  claim pixels.is_to_blame(page, suspects[at].culprit(), banner, x, y)
    == (suspects[at].obstacle.hides(x, y)
      and every i in 0..at { not suspects[i].obstacle.hides(x, y) })

  prove every i in at..suspects.size {
    not is_blamed_before(page, suspects[i].culprit(), suspects[at].culprit())
  } by {
    stacking.order_goes_one_way(page, suspects[at].element, suspects[at].element)
  }
}

proof fn others_are_blameless(
  page: Page,
  banner: Int,
  placement: Placement,
  suspects: [Suspect],
  culprit: Culprit,
) {
  require page.is_placed(banner, placement) and are_suspects(page, banner, suspects)
  claim pixels.blamed_pixels(page, banner, culprit) == 0
    or any suspect in suspects { suspect.culprit() == culprit }

  if is_harmless(page, banner, culprit) {
    prove every y in pixels.rows(page, banner) {
      pixels.columns(page, banner).count(x => pixels.is_to_blame(page, culprit, banner, x, y)) == 0
    }
  }
}

// `every x: Int` only covers 64 bits, as the corners of a Rect do.
spec fn is_on_grid(x: Int, y: Int) -> Bool {
  Int.min_value() <= x <= Int.max_value() and Int.min_value() <= y <= Int.max_value()
}

// Of the things that hide a pixel, one is to blame. If they'd all go, so would that one.
proof fn only_the_charged_matter(line: Sightline, losses: [Loss], gone: Id) {
  spec page = line.page
  spec banner = line.banner

  require every culprit: Culprit {
    lost_to(losses, culprit) == pixels.blamed_pixels(page, banner, culprit)
  }

  claim pixels.visible_without(page, gone, banner) == pixels.visible_pixels(page, banner)
    or any loss in losses { goes_with(page, gone, loss.culprit) }

  if every loss in losses { not goes_with(page, gone, loss.culprit) } {
    prove every y in pixels.rows(page, banner), x in pixels.columns(page, banner) {
      pixels.is_visible_without(page, gone, banner, x, y) == pixels.is_visible(page, banner, x, y)
    } by {
      if line.suspects.find_where(each => each.obstacle.hides(x, y)) is some(at) {
        spec culprit = line.suspects[at].culprit()
        first_to_hide_is_to_blame(page, banner, line.suspects, at, x, y)
        one_pixel_counts(page, banner, culprit, x, y)
        prove any loss in losses { loss.culprit == culprit }
      }
    }
  }
}

proof fn one_pixel_counts(page: Page, banner: Int, culprit: Culprit, x: Int, y: Int) {
  require holds(page, banner, x, y) and pixels.is_to_blame(page, culprit, banner, x, y)
  claim pixels.blamed_pixels(page, banner, culprit) > 0

  prove pixels.columns(page, banner)[x - page.left_of(banner)] == x
  prove pixels.rows(page, banner)[y - page.top_of(banner)] == y
}
