// Why comparing two ranks gives the same answer as comparing branches of the stack.
part of stacking

spec fn are_stacking_parents(page: Page, parents: [Id]) -> Bool {
  parents.size == page.elements.size
    and every id, parent in parents { parent == stacking_parent(page, id) }
}

// What an element adds to the count of `parent`.
spec fn weight(page: Page, counts: [Int], parent: Int, id: Int) -> Int {
  if 0 < id < page.elements.size and id < counts.size and stacking_parent(page, id) == parent {
    counts[id]
  } else {
    0
  }
}

spec fn are_counts(page: Page, counts: [Int]) -> Bool {
  counts.size == page.elements.size and every parent in 0..counts.size {
    counts[parent] >= 1
      and counts[parent]
        == 1 + range_list(1, counts.size).sum(child => weight(page, counts, parent, child))
  }
}

// Each element is listed once, after its lower siblings.
spec fn is_by_z(page: Page, ids: [Id]) -> Bool {
  is_permutation(ids.map(id => Int(id)), range_list(0, page.elements.size))
    and (every id in ids { id < page.elements.size })
    and (every id in 0..page.elements.size { ids.has(id) })
    and every i in 0..ids.size, j in i + 1..ids.size {
      ids[i] != ids[j] and not is_higher_sibling(page, ids[i], ids[j])
    }
}

proof fn later_weights_are_kept(page: Page, before: [Int], after: [Int], parent: Int, id: Int) {
  require before.size == after.size == page.elements.size and 0 < id < before.size
  require every later in id..before.size { after[later] == before[later] }
  claim range_list(id, before.size).sum(child => weight(page, after, parent, child))
    == weight(page, before, parent, id)
      + range_list(id + 1, before.size).sum(child => weight(page, before, parent, child))

  sum_same(
    range_list(id, before.size),
    child => weight(page, after, parent, child),
    child => weight(page, before, parent, child),
  )
}

proof fn order_keeps_weights(page: Page, counts: [Int], ids: [Id], parent: Int) {
  require is_by_z(page, ids)
  claim ids.sum(child => weight(page, counts, parent, child))
    == range_list(1, page.elements.size).sum(child => weight(page, counts, parent, child))

  permutation_sum(
    ids.map(id => Int(id)),
    range_list(0, page.elements.size),
    child => weight(page, counts, parent, child),
  )
}

proof fn run_is_inside(stacking: Stacking, page: Page, id: Int, outer: Int) {
  require stacking.fits(page) and 0 <= id < page.elements.size and 0 <= outer
  require is_stacked_in(page, id, outer)
  claim id == outer or stacking.ranks[outer] < stacking.ranks[id]
  claim stacking.ranks[id] + stacking.counts[id] <= stacking.ranks[outer] + stacking.counts[outer]
  decreases id

  if id != outer {
    run_is_inside(stacking, page, stacking_parent(page, id), outer)
  }
}

// The child of `outer` that leads to `id`.
spec fn branch(page: Page, id: Int, outer: Int) -> Int {
  claim if id != outer and is_stacked_in(page, id, outer) {
    0 < result < page.elements.size
      and stacking_parent(page, result) == outer
      and is_stacked_in(page, id, result)
  }

  decreases id

  if not 0 < id < page.elements.size or stacking_parent(page, id) == outer { return id }
  branch(page, stacking_parent(page, id), outer)
}

proof fn all_are_inside_the_viewport(page: Page, id: Int) {
  require 0 <= id < page.elements.size
  claim is_stacked_in(page, id, viewport)
  decreases id

  if id > 0 { all_are_inside_the_viewport(page, stacking_parent(page, id)) }
}

// Walks down from an element that holds both, to where their branches part.
proof fn one_comes_first(page: Page, a: Int, b: Int, outer: Int) {
  require 0 <= a < page.elements.size and 0 <= b < page.elements.size
  require is_stacked_in(page, a, outer) and is_stacked_in(page, b, outer)
  claim a == b or is_painted_after(page, a, b) or is_painted_after(page, b, a)
  decreases page.elements.size - outer

  if a != outer and b != outer {
    (to_a, to_b) = (branch(page, a, outer), branch(page, b, outer))
    if to_a == to_b { one_comes_first(page, a, b, to_a) }
  }
}

proof fn higher_branch_ranks_higher(stacking: Stacking, page: Page, upper: Int, lower: Int) {
  require stacking.fits(page)
  require 0 <= upper < page.elements.size and 0 <= lower < page.elements.size
  claim if is_in_higher_branch(page, upper, lower) {
    stacking.ranks[upper] >= stacking.ranks[lower] + stacking.counts[lower]
  }

  // Each is within its branch's run of ranks, and the higher branch's run comes later.
  prove every a in 1..page.elements.size, b in 1..page.elements.size {
    if is_higher_sibling(page, a, b)
        and is_stacked_in(page, upper, a)
        and is_stacked_in(page, lower, b) {
      stacking.ranks[upper] >= stacking.ranks[lower] + stacking.counts[lower]
    }
  } by {
    run_is_inside(stacking, page, upper, a)
    run_is_inside(stacking, page, lower, b)
  }
}

proof fn ranks_give_order(stacking: Stacking, page: Page, upper: Int, lower: Int) {
  require stacking.fits(page)
  require 0 <= upper < page.elements.size and 0 <= lower < page.elements.size
  claim is_in_higher_branch(page, upper, lower)
    == (stacking.ranks[upper] >= stacking.ranks[lower] + stacking.counts[lower])
  claim is_painted_after(page, upper, lower) == (stacking.ranks[upper] > stacking.ranks[lower])
  claim upper == lower or stacking.ranks[upper] != stacking.ranks[lower]

  all_are_inside_the_viewport(page, upper)
  one_comes_first(page, upper, lower, viewport)
  higher_branch_ranks_higher(stacking, page, lower, upper)
  if is_stacked_in(page, upper, lower) { run_is_inside(stacking, page, upper, lower) }
}

proof fn ranks_give_contents(stacking: Stacking, page: Page, id: Int, outer: Int) {
  require stacking.fits(page)
  require 0 <= id < page.elements.size and 0 <= outer < page.elements.size
  claim is_stacked_in(page, id, outer)
    == (stacking.ranks[outer]
      <= stacking.ranks[id]
      < stacking.ranks[outer] + stacking.counts[outer])

  ranks_give_order(stacking, page, id, outer)
  if is_stacked_in(page, id, outer) { run_is_inside(stacking, page, id, outer) }
}

proof fn siblings_share_nothing(page: Page, id: Int, a: Int, b: Int) {
  require is_higher_sibling(page, a, b)
  claim not (is_stacked_in(page, id, a) and is_stacked_in(page, id, b))
  decreases id

  if 0 < id < page.elements.size {
    siblings_share_nothing(page, stacking_parent(page, id), a, b)
  }
}

proof fn relatives_share_a_branch(page: Page, id: Int, outer: Int) {
  require is_stacked_in(page, id, outer)
  claim not is_in_higher_branch(page, id, outer) and not is_in_higher_branch(page, outer, id)
}

// If `upper` is in the higher of two siblings' branches, no other two put `lower` in the higher.
proof fn lower_branch_is_earlier(page: Page, upper: Int, lower: Int, a: Int, b: Int) {
  require is_higher_sibling(page, a, b)
  require is_stacked_in(page, upper, a) and is_stacked_in(page, lower, b)
  claim not is_in_higher_branch(page, lower, upper)
  decreases upper + lower

  if upper != a {
    lower_branch_is_earlier(page, stacking_parent(page, upper), lower, a, b)
  }

  if lower != b {
    lower_branch_is_earlier(page, upper, stacking_parent(page, lower), a, b)
  }

  prove every c in 1..page.elements.size, d in 1..page.elements.size {
    if is_higher_sibling(page, c, d) {
      not (is_stacked_in(page, lower, c) and is_stacked_in(page, upper, d))
    }
  } by {
    siblings_share_nothing(page, upper, a, b)
  }
}
