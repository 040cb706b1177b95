// Which elements belong to a banner, going by their real parents. Neither a z nor an event changes
// that. These are definitions for the claims, and none of them runs.
import ./page { Page, is_banner_at, is_inside, viewport }

part proofs/hosts

// Whether an element is a fixed one at any depth inside the banner, or is among its contents.
pub spec fn is_fixed_inside(page: Page, id: Int, banner: Int) -> Bool {
  any fixed in banner + 1..page.elements.size {
    fixed > viewport
      and page.elements[fixed].anchor is :fixed
      and is_inside(page, fixed, banner)
      and is_inside(page, id, fixed)
  }
}

// Whether an element is the banner itself, or is among its contents that aren't fixed.
pub spec fn is_part_of(page: Page, id: Int, banner: Int) -> Bool {
  is_inside(page, id, banner) and not is_fixed_inside(page, id, banner)
}

// Whether an element is the banner, is around it, or is one of its own parts.
pub spec fn is_relative(page: Page, id: Int, banner: Int) -> Bool {
  is_inside(page, banner, id) or is_part_of(page, id, banner)
}

// An element's layer is the nearest fixed element at or around it, or else the viewport.
pub spec fn layer_of(page: Page, id: Int) -> Int {
  claim result == viewport
    or (0 < result < page.elements.size
      and page.elements[result].anchor is :fixed
      and is_inside(page, id, result))

  decreases id

  if not 0 < id < page.elements.size { return viewport }
  if page.elements[id].anchor is :fixed { id } else { layer_of(page, page.elements[id].parent) }
}

// An element's host is the outermost banner that it's a part of, or else the element itself.
pub spec fn host_of(page: Page, id: Int) -> Int {
  claim result == id or (0 <= result < id < page.elements.size and page.elements[result].is_banner)
  decreases id

  if not 0 < id < page.elements.size or page.elements[id].anchor is :fixed { return id }
  outer = host_of(page, page.elements[id].parent)
  if page.elements[outer].is_banner { outer } else { id }
}
