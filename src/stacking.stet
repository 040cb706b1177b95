// What's on top of what. This is the definition that the claims hold ranking.stet to, and none of
// it runs. proofs/stacking_rules.stet has the rules that follow from it. It has two steps.
//
// The first is the order of painting. A parent is painted first, and then its children by their z,
// each with all that's inside it. A tie goes by the order of the page. A missing z counts as 0, or
// as a half if the element is fixed or sticky. An element whose z is above 0 rises out of plain
// wrappers, and counts as a child of what holds it.
//
// The second is floating, which outranks that order. A fixed element inside a banner floats, with
// its contents, over all of that banner's parts. So an element is floated over by just what's
// inside its host but in another layer. A host is the outermost banner that it's a part of, and a
// layer is the nearest fixed element around it, as nesting.stet defines them.
import ./nesting { host_of, is_fixed_inside, is_part_of, is_relative, layer_of }
import ./page { Element, Id, Page, is_banner_at, is_inside, viewport }

part proofs/branches, proofs/floating, proofs/rising, proofs/stacking_rules

// Whether an element keeps all its contents in its own place in the order.
pub spec fn holds_all(page: Page, id: Int) -> Bool {
  element = page.elements.get(id) else return false
  id == viewport or element.z is not none or element.anchor is :fixed | :sticky(_)
}

// The nearest element, from `outer` outward, that a rising element can't leave.
pub spec fn holder(page: Page, outer: Int, is_fixed: Bool) -> Int {
  claim result == viewport or 0 < result <= outer < page.elements.size
  decreases outer

  if not 0 < outer < page.elements.size { return viewport }
  if holds_all(page, outer) or (page.elements[outer].is_banner and not is_fixed) { return outer }
  holder(page, page.elements[outer].parent, is_fixed)
}

// The z that an element is stacked by, in halves.
pub spec fn level_of(element: Element) -> Int {
  if element.z is some(z) { return 2 * z }
  if element.anchor is :fixed | :sticky(_) { 1 } else { 0 }
}

// The element that this one is stacked as a child of.
pub spec fn stacking_parent(page: Page, id: Int) -> Int {
  claim result == viewport or 0 < result < id < page.elements.size

  if not 0 < id < page.elements.size { return viewport }
  element = page.elements[id]
  if level_of(element) > 0 {
    holder(page, element.parent, element.anchor is :fixed)
  } else {
    element.parent
  }
}

// Whether an element is `outer` itself, or is painted as part of it.
pub spec fn is_stacked_in(page: Page, id: Int, outer: Int) -> Bool {
  claim if result { outer <= id }
  decreases id

  id == outer
    or (0 < id < page.elements.size and is_stacked_in(page, stacking_parent(page, id), outer))
}

pub spec fn is_higher_sibling(page: Page, upper: Int, lower: Int) -> Bool {
  if not (0 < upper < page.elements.size and 0 < lower < page.elements.size) { return false }
  (a, b) = (level_of(page.elements[upper]), level_of(page.elements[lower]))
  stacking_parent(page, upper) == stacking_parent(page, lower)
    and (a > b or (a == b and upper > lower))
}

// Whether two elements are in different branches of the stack, and `upper` is in the higher one.
pub spec fn is_in_higher_branch(page: Page, upper: Int, lower: Int) -> Bool {
  any a in 1..page.elements.size, b in 1..page.elements.size {
    is_higher_sibling(page, a, b)
      and is_stacked_in(page, upper, a)
      and is_stacked_in(page, lower, b)
  }
}

pub spec fn is_painted_after(page: Page, upper: Int, lower: Int) -> Bool {
  is_in_higher_branch(page, upper, lower) or (upper != lower and is_stacked_in(page, upper, lower))
}

// Whether `upper` is fixed inside `lower`, or inside a banner that `lower` is a part of.
pub spec fn floats_over(page: Page, upper: Int, lower: Int) -> Bool {
  any outer in 0..page.elements.size {
    (outer == lower or page.elements[outer].is_banner)
      and is_part_of(page, lower, outer)
      and is_fixed_inside(page, upper, outer)
  }
}

// Whether an element covers a banner wherever the two overlap. Floating outranks the order.
pub spec fn lies_over(page: Page, id: Int, banner: Int) -> Bool {
  floats_over(page, id, banner)
    or (is_in_higher_branch(page, id, banner) and not floats_over(page, banner, id))
}
