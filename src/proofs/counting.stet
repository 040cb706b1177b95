// What each step of building a Ranking finds, and why the counts of contents add up.
part of ranking

spec fn are_layers(page: Page, layers: [Id]) -> Bool {
  layers.size == page.elements.size and every id, layer in layers { layer == layer_of(page, id) }
}

spec fn are_hosts(page: Page, hosts: [Id]) -> Bool {
  hosts.size == page.elements.size and every id, host in hosts { host == host_of(page, id) }
}

spec fn are_stacking_parents(page: Page, parents: [Id]) -> Bool {
  parents.size == page.elements.size
    and every id, parent in parents { parent == stacking_parent(page, id) }
}

// What an element adds to the count of `parent`.
spec fn weight(page: Page, counts: [Int], parent: Int, id: Int) -> Int {
  if 0 < id < page.elements.size and id < counts.size and stacking_parent(page, id) == parent {
    counts[id]
  } else {
    0
  }
}

spec fn are_counts(page: Page, counts: [Int]) -> Bool {
  counts.size == page.elements.size and every parent in 0..counts.size {
    counts[parent] >= 1
      and counts[parent]
        == 1 + range_list(1, counts.size).sum(child => weight(page, counts, parent, child))
  }
}

// Each element is listed once, after its lower siblings.
spec fn is_by_z(page: Page, ids: [Id]) -> Bool {
  is_permutation(ids.map(id => Int(id)), range_list(0, page.elements.size))
    and (every id in ids { id < page.elements.size })
    and (every id in 0..page.elements.size { ids.has(id) })
    and every i in 0..ids.size, j in i + 1..ids.size {
      ids[i] != ids[j] and not is_higher_sibling(page, ids[i], ids[j])
    }
}

proof fn later_weights_are_kept(page: Page, before: [Int], after: [Int], parent: Int, id: Int) {
  require before.size == after.size == page.elements.size and 0 < id < before.size
  require every later in id..before.size { after[later] == before[later] }
  claim range_list(id, before.size).sum(child => weight(page, after, parent, child))
    == weight(page, before, parent, id)
      + range_list(id + 1, before.size).sum(child => weight(page, before, parent, child))

  sum_same(
    range_list(id, before.size),
    child => weight(page, after, parent, child),
    child => weight(page, before, parent, child),
  )
}

proof fn order_keeps_weights(page: Page, counts: [Int], ids: [Id], parent: Int) {
  require is_by_z(page, ids)
  claim ids.sum(child => weight(page, counts, parent, child))
    == range_list(1, page.elements.size).sum(child => weight(page, counts, parent, child))

  permutation_sum(
    ids.map(id => Int(id)),
    range_list(0, page.elements.size),
    child => weight(page, counts, parent, child),
  )
}
