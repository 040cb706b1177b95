// How the stack, in which some elements have risen, relates to the page's real nesting.
part of stacking

spec fn are_layers(page: Page, layers: [Id]) -> Bool {
  layers.size == page.elements.size and every id, layer in layers { layer == layer_of(page, id) }
}

spec fn are_hosts(page: Page, hosts: [Id]) -> Bool {
  hosts.size == page.elements.size and every id, host in hosts { host == host_of(page, id) }
}

proof fn holder_is_around(page: Page, id: Int, is_fixed: Bool) {
  require 0 <= id < page.elements.size
  claim is_inside(page, id, holder(page, id, is_fixed))
  decreases id

  if id > viewport { holder_is_around(page, page.elements[id].parent, is_fixed) }
}

proof fn only_the_viewport_holds(page: Page, id: Int, is_fixed: Bool) {
  require 0 <= id < page.elements.size and every outer in 1..=id {
    if is_inside(page, id, outer) {
      not holds_all(page, outer) and not page.elements[outer].is_banner
    }
  }

  claim holder(page, id, is_fixed) == viewport
}

proof fn stacked_is_inside(page: Page, id: Int, outer: Int) {
  require is_stacked_in(page, id, outer)
  claim is_inside(page, id, outer)
  decreases id

  if id != outer {
    holder_is_around(page, page.elements[id].parent, page.elements[id].anchor is :fixed)
    stacked_is_inside(page, stacking_parent(page, id), outer)
    nesting.inside_is_transitive(page, id, stacking_parent(page, id), outer)
  }
}

// What's around an element is either around its holder too, or else has the same holder.
proof fn holder_is_nearest(page: Page, id: Int, outer: Int, is_fixed: Bool) {
  require 0 <= id < page.elements.size and is_inside(page, id, outer)
  claim is_inside(page, holder(page, id, is_fixed), outer)
    or (holder(page, outer, is_fixed) == holder(page, id, is_fixed)
      and holder(page, id, is_fixed) < outer)
  decreases id

  if id != outer {
    holder_is_nearest(page, page.elements[id].parent, outer, is_fixed)
  }
}

// The last wrapper that's left on the way from this one to its holder.
spec fn last_wrapper(page: Page, id: Int, is_fixed: Bool) -> Int {
  claim if 0 < id < page.elements.size and holder(page, id, is_fixed) != id {
    0 < result < page.elements.size
      and level_of(page.elements[result]) == 0
      and stacking_parent(page, result) == holder(page, id, is_fixed)
      and is_stacked_in(page, id, result)
  }

  decreases id

  if not 0 < id < page.elements.size { return id }
  parent = page.elements[id].parent
  if holder(page, parent, is_fixed) == parent { id } else { last_wrapper(page, parent, is_fixed) }
}

// An element only rises past wrappers that have no z, so it stays on top of them.
proof fn contents_are_painted_later(page: Page, id: Int, outer: Int) {
  require is_inside(page, id, outer) and id != outer
  claim is_painted_after(page, id, outer)
  decreases id

  parent = stacking_parent(page, id)
  is_fixed = page.elements[id].anchor is :fixed
  holder_is_nearest(page, page.elements[id].parent, outer, is_fixed)
  if not is_inside(page, parent, outer) {
    prove is_higher_sibling(page, id, last_wrapper(page, outer, is_fixed))
  } else if parent != outer {
    contents_are_painted_later(page, parent, outer)
  }
}

proof fn stacked_is_transitive(page: Page, id: Int, middle: Int, outer: Int) {
  require is_stacked_in(page, id, middle) and is_stacked_in(page, middle, outer)
  claim is_stacked_in(page, id, outer)
  decreases id

  if id != middle {
    stacked_is_transitive(page, stacking_parent(page, id), middle, outer)
  }
}

// If `outer` has something of branch a but lacks something of its sibling b, it's within a.
proof fn branch_has_the_holder(page: Page, id: Int, outer: Int, other: Int, a: Int, b: Int) {
  require is_higher_sibling(page, a, b)
    and is_stacked_in(page, id, a)
    and is_stacked_in(page, other, b)
  require is_stacked_in(page, id, outer) and not is_stacked_in(page, other, outer)
  claim is_stacked_in(page, outer, a)
  decreases id

  if id != outer {
    if id == a {
      stacked_is_transitive(page, other, b, outer)
    } else {
      branch_has_the_holder(page, stacking_parent(page, id), outer, other, a, b)
    }
  }
}

// What's stacked in an element is in a higher branch than another just if that element is.
proof fn contents_share_their_branch(page: Page, id: Int, outer: Int, other: Int) {
  require is_stacked_in(page, id, outer) and not is_stacked_in(page, other, outer)
  claim is_in_higher_branch(page, id, other) == is_in_higher_branch(page, outer, other)

  prove every a in 1..page.elements.size, b in 1..page.elements.size {
    if is_higher_sibling(page, a, b) and is_stacked_in(page, other, b) {
      is_stacked_in(page, id, a) == is_stacked_in(page, outer, a)
    }
  } by {
    if is_stacked_in(page, id, a) { branch_has_the_holder(page, id, outer, other, a, b) }
    if is_stacked_in(page, outer, a) { stacked_is_transitive(page, id, outer, a) }
  }
}
