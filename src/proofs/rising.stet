// How the stack, in which some elements have risen, relates to the page's real nesting.
part of stacking

proof fn holder_is_around(page: Page, id: Int, is_fixed: Bool) {
  require 0 <= id < page.elements.size
  claim is_inside(page, id, holder(page, id, is_fixed))
  decreases id

  if id > viewport { holder_is_around(page, page.elements[id].parent, is_fixed) }
}

proof fn only_the_viewport_holds(page: Page, id: Int, is_fixed: Bool) {
  require 0 <= id < page.elements.size and every outer in 1..=id {
    if is_inside(page, id, outer) {
      not holds_all(page, outer) and not page.elements[outer].is_banner
    }
  }

  claim holder(page, id, is_fixed) == viewport
}

pub proof fn stacked_is_inside(page: Page, id: Int, outer: Int) {
  require is_stacked_in(page, id, outer)
  claim is_inside(page, id, outer)
  decreases id

  if id != outer {
    holder_is_around(page, page.elements[id].parent, page.elements[id].anchor is :fixed)
    stacked_is_inside(page, stacking_parent(page, id), outer)
    nesting.inside_is_transitive(page, id, stacking_parent(page, id), outer)
  }
}

// What's around an element is either around its holder too, or else has the same holder.
proof fn holder_is_nearest(page: Page, id: Int, outer: Int, is_fixed: Bool) {
  require 0 <= id < page.elements.size and is_inside(page, id, outer)
  claim is_inside(page, holder(page, id, is_fixed), outer)
    or (holder(page, outer, is_fixed) == holder(page, id, is_fixed)
      and holder(page, id, is_fixed) < outer)
  decreases id

  if id != outer {
    holder_is_nearest(page, page.elements[id].parent, outer, is_fixed)
  }
}

// The last wrapper that's left on the way from this one to its holder.
spec fn last_wrapper(page: Page, id: Int, is_fixed: Bool) -> Int {
  claim if 0 < id < page.elements.size and holder(page, id, is_fixed) != id {
    0 < result < page.elements.size
      and level_of(page.elements[result]) == 0
      and stacking_parent(page, result) == holder(page, id, is_fixed)
      and is_stacked_in(page, id, result)
  }

  decreases id

  if not 0 < id < page.elements.size { return id }
  parent = page.elements[id].parent
  if holder(page, parent, is_fixed) == parent { id } else { last_wrapper(page, parent, is_fixed) }
}

// An element only rises past wrappers that have no z, so it stays on top of them.
pub proof fn contents_are_painted_later(page: Page, id: Int, outer: Int) {
  require is_inside(page, id, outer) and id != outer
  claim is_painted_after(page, id, outer)
  decreases id

  parent = stacking_parent(page, id)
  is_fixed = page.elements[id].anchor is :fixed
  holder_is_nearest(page, page.elements[id].parent, outer, is_fixed)
  if not is_inside(page, parent, outer) {
    prove is_higher_sibling(page, id, last_wrapper(page, outer, is_fixed))
  } else if parent != outer {
    contents_are_painted_later(page, parent, outer)
  }
}
