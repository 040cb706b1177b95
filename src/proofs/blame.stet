// Why the candidates that a frame lists are all that hides a banner, in the order of blame.
part of frame

spec fn is_drawn_part(page: Page, id: Int, part: Rect?) -> Bool {
  every x: Int, y: Int {
    (part is some(rect) and rect.has(x, y)) == is_drawn_at(page, id, x, y)
  }
}

spec fn is_cover(page: Page, cover: Candidate) -> Bool {
  cover.obstacle.effect is :cover
    and page.elements.get(cover.element) is some(element)
    and not element.is_transparent
    and is_drawn_part(page, cover.element, cover.obstacle.rect)
}

spec fn is_before(page: Page, a: Int, b: Int) -> Bool {
  is_painted_after(page, a, b) and not is_painted_after(page, b, a)
}

spec fn is_listed_if_drawn(page: Page, covers: [Candidate], id: Int) -> Bool {
  (page.elements.get(id) is some(element) and element.is_transparent)
    or is_drawn_part(page, id, none)
    or any cover in covers { cover.element == id }
}

spec fn are_covers(page: Page, covers: [Candidate]) -> Bool {
  (every cover in covers { is_cover(page, cover) })
    and (every id in 0..page.elements.size { is_listed_if_drawn(page, covers, id) })
    and every i in 0..covers.size, j in i + 1..covers.size {
      is_before(page, covers[i].element, covers[j].element)
    }
}

// Whether the covers from this one up to `end` are all in one layer.
spec fn is_run(layers: [Id], covers: [Candidate], at: Int, end: Int) -> Bool {
  0 <= at < end <= covers.size and every i in at..end {
    layers.get(covers[i].element) == layers.get(covers[at].element)
  }
}

spec fn are_layer_ends(layers: [Id], covers: [Candidate], ends: [Size]) -> Bool {
  ends.size == covers.size and every at, end in ends { is_run(layers, covers, at, end) }
}

// The obstacle hides just those of the banner's pixels that its element really does.
spec fn is_faithful(page: Page, banner: Int, candidate: Candidate) -> Bool {
  every x: Int, y: Int {
    if holds(page, banner, x, y) {
      candidate.obstacle.hides(x, y) == hides(page, candidate.culprit(), banner, x, y)
    }
  }
}

spec fn is_harmless(page: Page, banner: Int, culprit: Culprit) -> Bool {
  every x: Int, y: Int {
    not (holds(page, banner, x, y) and hides(page, culprit, banner, x, y))
  }
}

spec fn is_listed_if_hiding(
  page: Page,
  banner: Int,
  candidates: [Candidate],
  culprit: Culprit,
) -> Bool {
  is_harmless(page, banner, culprit)
    or any candidate in candidates { candidate.culprit() == culprit }
}

spec fn precedes(page: Page, a: Candidate, b: Candidate) -> Bool {
  is_blamed_before(page, a.culprit(), b.culprit())
    and not is_blamed_before(page, b.culprit(), a.culprit())
}

spec fn is_in_order(page: Page, candidates: [Candidate]) -> Bool {
  every i in 0..candidates.size, j in i + 1..candidates.size {
    precedes(page, candidates[i], candidates[j])
  }
}

spec fn are_candidates(page: Page, banner: Int, candidates: [Candidate]) -> Bool {
  (every candidate in candidates { is_faithful(page, banner, candidate) })
    and (every culprit: Culprit { is_listed_if_hiding(page, banner, candidates, culprit) })
    and is_in_order(page, candidates)
}

// Whether the candidates are the clips, and then all that may hide the banner of the first covers.
spec fn Frame.has_searched(
  self,
  banner: Int,
  clips: [Candidate],
  candidates: [Candidate],
  count: Int,
) -> Bool {
  0 <= count <= @covers.size
    and (every candidate in candidates { is_faithful(@page, banner, candidate) })
    and is_in_order(@page, candidates)
    and (every candidate in candidates, rest in @covers[count..] {
      precedes(@page, candidate, rest)
    })
    and (every clip in clips { candidates.has(clip) })
    and every done in @covers[..count] {
      is_listed_if_hiding(@page, banner, candidates, done.culprit())
    }
}

// What `exposure.measure` is given for a banner.
spec fn is_measured(
  page: Page,
  banner: Int,
  rect: Rect,
  candidates: [Candidate],
  obstacles: [Obstacle],
) -> Bool {
  page.is_placed(banner, Placement { rect, clipper: page.clipper_of(banner) })
    and are_candidates(page, banner, candidates)
    and obstacles.size == candidates.size
    and every at, candidate in candidates { obstacles[at] == candidate.obstacle }
}

proof fn clear_pixels_are_visible(
  page: Page,
  banner: Int,
  rect: Rect,
  candidates: [Candidate],
  obstacles: [Obstacle],
) {
  require is_measured(page, banner, rect, candidates, obstacles)
  claim exposure.clear_pixels(rect, obstacles) == pixels.visible_pixels(page, banner)

  prove every y in rect.top..rect.bottom, x in rect.left..rect.right {
    exposure.is_clear(obstacles, x, y) == pixels.is_visible(page, banner, x, y)
  }
}

proof fn taken_pixels_are_blamed(
  page: Page,
  banner: Int,
  rect: Rect,
  candidates: [Candidate],
  obstacles: [Obstacle],
  at: Int,
) {
  require is_measured(page, banner, rect, candidates, obstacles) and 0 <= at < candidates.size
  claim exposure.pixels_taken(rect, obstacles[..at], obstacles[at])
    == pixels.blamed_pixels(page, banner, candidates[at].culprit())

  prove every y in rect.top..rect.bottom, x in rect.left..rect.right {
    (exposure.is_clear(obstacles[..at], x, y) and obstacles[at].hides(x, y))
      == pixels.is_to_blame(page, candidates[at].culprit(), banner, x, y)
  } by {
    first_to_hide_is_to_blame(page, banner, candidates, at, x, y)
  }
}

proof fn first_to_hide_is_to_blame(
  page: Page,
  banner: Int,
  candidates: [Candidate],
  at: Int,
  x: Int,
  y: Int,
) {
  require are_candidates(page, banner, candidates) and 0 <= at < candidates.size
  require holds(page, banner, x, y) and is_on_grid(x, y)
  claim pixels.is_to_blame(page, candidates[at].culprit(), banner, x, y)
    == (candidates[at].obstacle.hides(x, y)
      and every i in 0..at { not candidates[i].obstacle.hides(x, y) })

  prove every i in at..candidates.size {
    not is_blamed_before(page, candidates[i].culprit(), candidates[at].culprit())
  } by {
    stacking.order_goes_one_way(page, candidates[at].element, candidates[at].element)
  }
}

proof fn others_are_blameless(
  page: Page,
  banner: Int,
  placement: Placement,
  candidates: [Candidate],
  culprit: Culprit,
) {
  require page.is_placed(banner, placement) and are_candidates(page, banner, candidates)
  claim pixels.blamed_pixels(page, banner, culprit) == 0
    or any candidate in candidates { candidate.culprit() == culprit }

  if is_harmless(page, banner, culprit) {
    prove every y in pixels.rows(page, banner) {
      pixels.columns(page, banner).count(x => pixels.is_to_blame(page, culprit, banner, x, y)) == 0
    }
  }
}

// `every x: Int` only covers 64 bits, as the corners of a Rect do.
spec fn is_on_grid(x: Int, y: Int) -> Bool {
  Int.min_value() <= x <= Int.max_value() and Int.min_value() <= y <= Int.max_value()
}

// Of the things that hide a pixel, one is to blame. If they'd all go, so would that one.
proof fn only_the_charged_matter(line: Sightline, losses: [Loss], gone: Id) {
  spec page = line.page
  spec banner = line.banner

  require every culprit: Culprit {
    lost_to(losses, culprit) == pixels.blamed_pixels(page, banner, culprit)
  }

  claim pixels.visible_without(page, gone, banner) == pixels.visible_pixels(page, banner)
    or any loss in losses { goes_with(page, gone, loss.culprit) }

  if every loss in losses { not goes_with(page, gone, loss.culprit) } {
    prove every y in pixels.rows(page, banner), x in pixels.columns(page, banner) {
      pixels.is_visible_without(page, gone, banner, x, y) == pixels.is_visible(page, banner, x, y)
    } by {
      if line.candidates.find_where(each => each.obstacle.hides(x, y)) is some(at) {
        spec culprit = line.candidates[at].culprit()
        first_to_hide_is_to_blame(page, banner, line.candidates, at, x, y)
        one_pixel_counts(page, banner, culprit, x, y)
        prove any loss in losses { loss.culprit == culprit }
      }
    }
  }
}

proof fn one_pixel_counts(page: Page, banner: Int, culprit: Culprit, x: Int, y: Int) {
  require holds(page, banner, x, y) and pixels.is_to_blame(page, culprit, banner, x, y)
  claim pixels.blamed_pixels(page, banner, culprit) > 0

  prove pixels.columns(page, banner)[x - page.left_of(banner)] == x
  prove pixels.rows(page, banner)[y - page.top_of(banner)] == y
}
