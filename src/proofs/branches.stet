// Why comparing branches of the stack puts any two elements in one order.
part of stacking

// The child of `outer` that leads to `id`.
spec fn branch(page: Page, id: Int, outer: Int) -> Int {
  claim if id != outer and is_stacked_in(page, id, outer) {
    0 < result < page.elements.size
      and stacking_parent(page, result) == outer
      and is_stacked_in(page, id, result)
  }

  decreases id

  if not 0 < id < page.elements.size or stacking_parent(page, id) == outer { return id }
  branch(page, stacking_parent(page, id), outer)
}

pub proof fn all_are_inside_the_viewport(page: Page, id: Int) {
  require 0 <= id < page.elements.size
  claim is_stacked_in(page, id, viewport)
  decreases id

  if id > 0 { all_are_inside_the_viewport(page, stacking_parent(page, id)) }
}

// Walks down from an element that holds both, to where their branches part.
pub proof fn one_comes_first(page: Page, a: Int, b: Int, outer: Int) {
  require 0 <= a < page.elements.size and 0 <= b < page.elements.size
  require is_stacked_in(page, a, outer) and is_stacked_in(page, b, outer)
  claim a == b or is_painted_after(page, a, b) or is_painted_after(page, b, a)
  decreases page.elements.size - outer

  if a != outer and b != outer {
    (to_a, to_b) = (branch(page, a, outer), branch(page, b, outer))
    if to_a == to_b { one_comes_first(page, a, b, to_a) }
  }
}

proof fn siblings_share_nothing(page: Page, id: Int, a: Int, b: Int) {
  require is_higher_sibling(page, a, b)
  claim not (is_stacked_in(page, id, a) and is_stacked_in(page, id, b))
  decreases id

  if 0 < id < page.elements.size {
    siblings_share_nothing(page, stacking_parent(page, id), a, b)
  }
}

proof fn relatives_share_a_branch(page: Page, id: Int, outer: Int) {
  require is_stacked_in(page, id, outer)
  claim not is_in_higher_branch(page, id, outer) and not is_in_higher_branch(page, outer, id)
}

// If `upper` is in the higher of two siblings' branches, no other two put `lower` in the higher.
proof fn lower_branch_is_earlier(page: Page, upper: Int, lower: Int, a: Int, b: Int) {
  require is_higher_sibling(page, a, b)
  require is_stacked_in(page, upper, a) and is_stacked_in(page, lower, b)
  claim not is_in_higher_branch(page, lower, upper)
  decreases upper + lower

  if upper != a {
    lower_branch_is_earlier(page, stacking_parent(page, upper), lower, a, b)
  }

  if lower != b {
    lower_branch_is_earlier(page, upper, stacking_parent(page, lower), a, b)
  }

  prove every c in 1..page.elements.size, d in 1..page.elements.size {
    if is_higher_sibling(page, c, d) {
      not (is_stacked_in(page, lower, c) and is_stacked_in(page, upper, d))
    }
  } by {
    siblings_share_nothing(page, upper, a, b)
  }
}

proof fn stacked_is_transitive(page: Page, id: Int, middle: Int, outer: Int) {
  require is_stacked_in(page, id, middle) and is_stacked_in(page, middle, outer)
  claim is_stacked_in(page, id, outer)
  decreases id

  if id != middle {
    stacked_is_transitive(page, stacking_parent(page, id), middle, outer)
  }
}

// If `outer` has something of branch a but lacks something of its sibling b, it's within a.
proof fn branch_has_the_holder(page: Page, id: Int, outer: Int, other: Int, a: Int, b: Int) {
  require is_higher_sibling(page, a, b)
    and is_stacked_in(page, id, a)
    and is_stacked_in(page, other, b)
  require is_stacked_in(page, id, outer) and not is_stacked_in(page, other, outer)
  claim is_stacked_in(page, outer, a)
  decreases id

  if id != outer {
    if id == a {
      stacked_is_transitive(page, other, b, outer)
    } else {
      branch_has_the_holder(page, stacking_parent(page, id), outer, other, a, b)
    }
  }
}

// What's stacked in an element is in a higher branch than another just if that element is.
proof fn contents_share_their_branch(page: Page, id: Int, outer: Int, other: Int) {
  require is_stacked_in(page, id, outer) and not is_stacked_in(page, other, outer)
  claim is_in_higher_branch(page, id, other) == is_in_higher_branch(page, outer, other)

  prove every a in 1..page.elements.size, b in 1..page.elements.size {
    if is_higher_sibling(page, a, b) and is_stacked_in(page, other, b) {
      is_stacked_in(page, id, a) == is_stacked_in(page, outer, a)
    }
  } by {
    if is_stacked_in(page, id, a) { branch_has_the_holder(page, id, outer, other, a, b) }
    if is_stacked_in(page, outer, a) { stacked_is_transitive(page, id, outer, a) }
  }
}
