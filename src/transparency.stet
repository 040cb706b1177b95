// Making elements transparent never costs a banner a pixel or a qualifying millisecond. None of
// this runs.
import ./frame { Culprit }
import ./nesting { is_fixed_inside }
import ./page { Change, Element, Id, Page, is_inside }
import ./pixels { all_pixels, hides, is_drawn_at, is_visible, visible_pixels }
import ./scene { Scene }
import ./stacking { floats_over, is_stacked_in, lies_over, stacking_parent }
import ./totals { is_enough, qualifies_at, qualifying_time, visible_pixel_ms }

// Whether the pages are the same, except that more of `clear` may be transparent.
pub spec fn is_clearer_page(clear: Page, page: Page) -> Bool {
  clear.elements.size == page.elements.size and every id, element in page.elements {
    is_transparent = element.is_transparent or clear.elements[id].is_transparent
    clear.elements[id] == Element { ..element, is_transparent }
  }
}

pub spec fn is_clearer(clear: Scene, scene: Scene) -> Bool {
  is_clearer_page(clear.page, scene.page)
    and clear.rule == scene.rule
    and clear.events == scene.events
    and clear.end_ms == scene.end_ms
}

// Whether a banner has the same area in both scenes at this time, and no less of it in `clear`.
pub spec fn shows_as_much(clear: Scene, scene: Scene, banner: Int, ms: Int) -> Bool {
  all_pixels(clear.page_at(ms), banner) == all_pixels(scene.page_at(ms), banner)
    and visible_pixels(clear.page_at(ms), banner) >= visible_pixels(scene.page_at(ms), banner)
}

// Nothing moves, and every pixel that was visible still is.
pub proof fn no_pixel_is_lost(clear: Scene, scene: Scene, banner: Int, ms: Int) {
  require is_clearer(clear, scene)
  claim shows_as_much(clear, scene, banner, ms)
  claim every x: Int, y: Int {
    if is_visible(scene.page_at(ms), banner, x, y) { is_visible(clear.page_at(ms), banner, x, y) }
  } by {
    pixel_stays_visible(clear.page_at(ms), scene.page_at(ms), banner, x, y)
  }

  events_keep_the_difference(clear, scene, scene.events.count(event => event.at_ms <= ms))
  count_never_falls(clear.page_at(ms), scene.page_at(ms), banner)
}

// No millisecond that qualified stops doing so.
pub proof fn no_time_is_lost(clear: Scene, scene: Scene, banner: Int) {
  require is_clearer(clear, scene)
  claim every ms in 0..scene.end_ms {
    if qualifies_at(scene, banner, ms) { qualifies_at(clear, banner, ms) }
  }

  claim qualifying_time(clear, banner) >= qualifying_time(scene, banner)
  claim visible_pixel_ms(clear, banner) >= visible_pixel_ms(scene, banner)

  prove every ms in 0..scene.end_ms { shows_as_much(clear, scene, banner, ms) } by {
    no_pixel_is_lost(clear, scene, banner, ms)
  }

  prove every from in 0..scene.end_ms, to in 0..=scene.end_ms {
    if is_enough(scene, banner, from, to) { is_enough(clear, banner, from, to) }
  }
}

// Marking a suspect as transparent shows just the pixels that only it and its contents hid.
pub proof fn only_the_suspect_goes(edited: Scene, scene: Scene, suspect: Id, banner: Int, ms: Int) {
  spec clear = edited.page_at(ms)
  spec page = scene.page_at(ms)

  require edited.is_without(scene, [suspect])

  claim visible_pixels(clear, banner) == pixels.visible_without(page, suspect, banner)

  events_keep_the_difference(edited, scene, scene.events.count(event => event.at_ms <= ms))
  same_count_without(clear, page, suspect, banner)
}

proof fn same_count_without(clear: Page, page: Page, suspect: Id, banner: Int) {
  require clear.is_without(page, [suspect])
  claim visible_pixels(clear, banner) == pixels.visible_without(page, suspect, banner)

  nothing_moves(clear, page, banner)
  prove every y in pixels.rows(page, banner), x in pixels.columns(page, banner) {
    is_visible(clear, banner, x, y) == pixels.is_visible_without(page, suspect, banner, x, y)
  } by {
    same_pixel_without(clear, page, suspect, banner, x, y)
  }
}

proof fn same_pixel_without(clear: Page, page: Page, suspect: Id, banner: Int, x: Int, y: Int) {
  require clear.is_without(page, [suspect])
  claim is_visible(clear, banner, x, y) == pixels.is_visible_without(page, suspect, banner, x, y)

  prove every culprit: Culprit {
    hides(clear, culprit, banner, x, y)
      == (hides(page, culprit, banner, x, y) and not pixels.goes_with(page, suspect, culprit))
  } by {
    nothing_moves(clear, page, culprit.element)
    same_drawing(clear, page, culprit.element, x, y)
    same_covers(clear, page, culprit.element, banner)
  }
}

// No event changes what's transparent, or what's inside a suspect.
proof fn events_keep_the_difference(clear: Scene, scene: Scene, count: Int) {
  spec page = scene.page_after(count)

  require is_clearer(clear, scene)

  claim is_clearer_page(clear.page_after(count), page)
  claim every suspect: Id {
    if clear.is_without(scene, [suspect]) { clear.page_after(count).is_without(page, [suspect]) }
  }

  decreases count

  if scene.events.get(count - 1) is some(event) {
    events_keep_the_difference(clear, scene, count - 1)
    change_keeps_the_difference(
      clear.page_after(count - 1),
      scene.page_after(count - 1),
      event.element,
      event.change,
    )
  }
}

proof fn change_keeps_the_difference(clear: Page, page: Page, id: Id, change: Change) {
  spec changed = clear.after(id, change)

  require is_clearer_page(clear, page)

  claim is_clearer_page(changed, page.after(id, change))
  claim every suspect: Id {
    if clear.is_without(page, [suspect]) { changed.is_without(page.after(id, change), [suspect]) }
  }
}

proof fn count_never_falls(clear: Page, page: Page, banner: Int) {
  require is_clearer_page(clear, page)
  claim all_pixels(clear, banner) == all_pixels(page, banner)
  claim visible_pixels(clear, banner) >= visible_pixels(page, banner)

  nothing_moves(clear, page, banner)
  spec columns = pixels.columns(page, banner)
  prove every y in pixels.rows(page, banner) {
    columns.count(x => is_visible(clear, banner, x, y))
      >= columns.count(x => is_visible(page, banner, x, y))
  } by {
    prove every x in columns {
      if is_visible(page, banner, x, y) { is_visible(clear, banner, x, y) }
    } by {
      pixel_stays_visible(clear, page, banner, x, y)
    }
  }
}

proof fn pixel_stays_visible(clear: Page, page: Page, banner: Int, x: Int, y: Int) {
  require is_clearer_page(clear, page)
  claim if is_visible(page, banner, x, y) { is_visible(clear, banner, x, y) }

  prove every culprit: Culprit {
    if hides(clear, culprit, banner, x, y) { hides(page, culprit, banner, x, y) }
  } by {
    same_drawing(clear, page, culprit.element, x, y)
    same_covers(clear, page, culprit.element, banner)
  }
}

proof fn nothing_moves(clear: Page, page: Page, id: Int) {
  require is_clearer_page(clear, page)
  claim clear.left_of(id) == page.left_of(id) and clear.top_of(id) == page.top_of(id)
  claim clear.clipper_of(id) == page.clipper_of(id)
  decreases id

  if 0 < id < page.elements.size {
    nothing_moves(clear, page, page.elements[id].parent)
    nothing_moves(clear, page, page.clipper_of(id))
  }
}

proof fn same_drawing(clear: Page, page: Page, id: Int, x: Int, y: Int) {
  require is_clearer_page(clear, page)
  claim is_drawn_at(clear, id, x, y) == is_drawn_at(page, id, x, y)
  decreases id

  nothing_moves(clear, page, id)
  if id > 0 { same_drawing(clear, page, page.clipper_of(id), x, y) }
}

proof fn same_nesting(clear: Page, page: Page, id: Int, outer: Int) {
  require is_clearer_page(clear, page)
  claim stacking_parent(clear, id) == stacking_parent(page, id)
  claim is_inside(clear, id, outer) == is_inside(page, id, outer)
  claim is_stacked_in(clear, id, outer) == is_stacked_in(page, id, outer)
  decreases id

  if 0 < id < page.elements.size {
    same_nesting(clear, page, page.elements[id].parent, outer)
    same_nesting(clear, page, stacking_parent(page, id), outer)
  }
}

proof fn same_floating(clear: Page, page: Page, upper: Int, lower: Int) {
  require is_clearer_page(clear, page)
  claim floats_over(clear, upper, lower) == floats_over(page, upper, lower)

  prove every outer in 0..page.elements.size {
    is_inside(clear, lower, outer) == is_inside(page, lower, outer)
      and is_fixed_inside(clear, lower, outer) == is_fixed_inside(page, lower, outer)
      and is_fixed_inside(clear, upper, outer) == is_fixed_inside(page, upper, outer)
  } by {
    same_fixed_contents(clear, page, lower, outer)
  }
}

proof fn same_fixed_contents(clear: Page, page: Page, id: Int, banner: Int) {
  require is_clearer_page(clear, page)
  claim is_fixed_inside(clear, id, banner) == is_fixed_inside(page, id, banner)
}

proof fn same_covers(clear: Page, page: Page, id: Int, banner: Int) {
  require is_clearer_page(clear, page)
  claim lies_over(clear, id, banner) == lies_over(page, id, banner)

  same_floating(clear, page, id, banner)
  prove every other in 1..page.elements.size {
    stacking_parent(clear, other) == stacking_parent(page, other)
      and is_stacked_in(clear, id, other) == is_stacked_in(page, id, other)
      and is_stacked_in(clear, banner, other) == is_stacked_in(page, banner, other)
  } by {
    same_nesting(clear, page, id, other)
    same_nesting(clear, page, banner, other)
  }
}
