// What becomes of each of a banner's pixels on a page. This is the definition that the claims hold
// the program to, and none of it runs.
import ./frame { Culprit }
import ./nesting { is_part_of, is_relative }
import ./page { Element, Id, Page, is_banner_at, is_inside, viewport }
import ./stacking { is_painted_after, lies_over }

// The columns and rows of the screen that an element takes up, before anything hides it.
pub spec fn columns(page: Page, id: Int) -> [Int] {
  element = page.elements.get(id) else return []
  range_list(page.left_of(id), page.left_of(id) + element.width)
}

pub spec fn rows(page: Page, id: Int) -> [Int] {
  element = page.elements.get(id) else return []
  range_list(page.top_of(id), page.top_of(id) + element.height)
}

pub spec fn holds(page: Page, id: Int, x: Int, y: Int) -> Bool {
  page.elements.get(id) is some(element)
    and page.left_of(id) <= x < page.left_of(id) + element.width
    and page.top_of(id) <= y < page.top_of(id) + element.height
}

// Whether `clipper` is the nearest element that clips this one, or one of those further out.
pub spec fn is_clipped_by(page: Page, id: Int, clipper: Int) -> Bool {
  claim if result { 0 <= clipper < id }
  decreases id

  if id <= viewport { return false }
  page.clipper_of(id) == clipper or is_clipped_by(page, page.clipper_of(id), clipper)
}

// Whether the element has this pixel, and nothing cuts it off.
pub spec fn is_drawn_at(page: Page, id: Int, x: Int, y: Int) -> Bool {
  decreases id

  holds(page, id, x, y) and (id == viewport or is_drawn_at(page, page.clipper_of(id), x, y))
}

pub spec fn hides(page: Page, culprit: Culprit, banner: Int, x: Int, y: Int) -> Bool {
  id = culprit.element
  match culprit.effect {
    :clip => is_clipped_by(page, banner, id) and not holds(page, id, x, y)
    :cover => page.elements.get(id) is some(element)
      and not element.is_transparent
      and lies_over(page, id, banner)
      and is_drawn_at(page, id, x, y)
  }
}

// The order of blame: clips from the outermost in, and then covers from the top down.
pub spec fn is_blamed_before(page: Page, a: Culprit, b: Culprit) -> Bool {
  match (a.effect, b.effect) {
    (:clip, :clip) => a.element < b.element  // An element is listed before its contents.
    (:clip, :cover) => true
    (:cover, :clip) => false
    (:cover, :cover) => is_painted_after(page, a.element, b.element)
  }
}

pub spec fn is_visible(page: Page, banner: Int, x: Int, y: Int) -> Bool {
  every culprit: Culprit { not hides(page, culprit, banner, x, y) }
}

pub spec fn is_to_blame(page: Page, culprit: Culprit, banner: Int, x: Int, y: Int) -> Bool {
  hides(page, culprit, banner, x, y) and every other: Culprit {
    if hides(page, other, banner, x, y) { not is_blamed_before(page, other, culprit) }
  }
}

pub spec fn all_pixels(page: Page, banner: Int) -> Int {
  element = page.elements.get(banner) else return 0
  element.width * element.height
}

pub spec fn visible_pixels(page: Page, banner: Int) -> Int {
  rows(page, banner).sum(y => columns(page, banner).count(x => is_visible(page, banner, x, y)))
}

pub spec fn blamed_pixels(page: Page, banner: Int, culprit: Culprit) -> Int {
  rows(page, banner).sum(y => {
    columns(page, banner).count(x => is_to_blame(page, culprit, banner, x, y))
  })
}

// Whether a culprit would hide nothing if `gone` and all inside it were transparent.
pub spec fn goes_with(page: Page, gone: Int, culprit: Culprit) -> Bool {
  culprit.effect is :cover and is_inside(page, culprit.element, gone)
}

pub spec fn is_visible_without(page: Page, gone: Int, banner: Int, x: Int, y: Int) -> Bool {
  every culprit: Culprit {
    goes_with(page, gone, culprit) or not hides(page, culprit, banner, x, y)
  }
}

pub spec fn visible_without(page: Page, gone: Int, banner: Int) -> Int {
  rows(page, banner).sum(y => {
    columns(page, banner).count(x => is_visible_without(page, gone, banner, x, y))
  })
}

pub spec fn hides_any(page: Page, culprit: Culprit, banner: Int) -> Bool {
  any y in rows(page, banner), x in columns(page, banner) { hides(page, culprit, banner, x, y) }
}

// The rest are checks on the definition itself: harms that it must never allow.

pub proof fn only_what_hides_is_blamed(page: Page, culprit: Culprit, banner: Int) {
  claim blamed_pixels(page, banner, culprit) == 0 or hides_any(page, culprit, banner)
}

pub proof fn nothing_off_screen_is_visible(page: Page, banner: Int, x: Int, y: Int) {
  require banner > viewport and is_visible(page, banner, x, y)
  claim 0 <= x < page.elements[viewport].width and 0 <= y < page.elements[viewport].height

  the_viewport_clips_all(page, banner)
  prove not hides(page, Culprit { element: viewport, effect: :clip }, banner, x, y)
}

proof fn the_viewport_clips_all(page: Page, id: Int) {
  require id > viewport
  claim is_clipped_by(page, id, viewport)
  decreases id

  if page.clipper_of(id) != viewport { the_viewport_clips_all(page, page.clipper_of(id)) }
}

// A banner is never covered by itself, by what it's inside, or by contents that aren't fixed.
pub proof fn no_relative_covers(page: Page, id: Id, banner: Int, x: Int, y: Int) {
  require is_banner_at(page, banner) and is_relative(page, id, banner)
  claim not hides(page, Culprit { element: id, effect: :cover }, banner, x, y)

  stacking.no_relative_lies_over(page, id, banner)
}

// Where a fixed element inside a banner, or any of its contents, is drawn, nothing is visible of
// the banner, or of a banner among its parts. And neither the banner nor its parts ever cover a
// banner that is the fixed element, or is inside it.
pub proof fn a_fixed_element_is_over_its_banners_parts(
  page: Page,
  id: Id,
  fixed: Id,
  banner: Id,
  part: Id,
  x: Int,
  y: Int,
) {
  require part == banner or (is_banner_at(page, banner) and is_part_of(page, part, banner))
  require fixed != banner and is_inside(page, fixed, banner) and is_inside(page, id, fixed)
  require page.elements.get(fixed)?.anchor == :fixed
  claim if page.elements.get(id)?.is_transparent == false and is_drawn_at(page, id, x, y) {
    not is_visible(page, part, x, y)
  }

  claim not hides(page, Culprit { element: part, effect: :cover }, id, x, y)

  stacking.floating_goes_one_way(page, id, part)
  prove if page.elements.get(id)?.is_transparent == false and is_drawn_at(page, id, x, y) {
    hides(page, Culprit { element: id, effect: :cover }, part, x, y)
  }
}

// Rising never moves an element or changes what clips it: it makes no difference what any z is.
pub proof fn no_z_moves_anything(page: Page, other: Page, id: Int) {
  require other.elements.size == page.elements.size
  require every at, element in page.elements {
    other.elements[at] == Element { ..element, z: other.elements[at].z }
  }

  claim other.left_of(id) == page.left_of(id) and other.top_of(id) == page.top_of(id)
  claim other.clipper_of(id) == page.clipper_of(id)
  decreases id

  if 0 < id < page.elements.size {
    no_z_moves_anything(page, other, page.elements[id].parent)
    no_z_moves_anything(page, other, page.clipper_of(id))
  }
}
