// Numbers a page's elements in the order that they're painted, so that a few comparisons say what's
// on top. Each question is named after the definition that it's proved to match, which is in
// stacking.stet or nesting.stet.
import ./nesting { host_of, is_relative, layer_of }
import ./page { Change, Element, Id, Page, is_banner_at, is_inside, viewport }
import ./stacking {
  floats_over, holder, holds_all, is_higher_sibling, is_in_higher_branch, is_painted_after,
  is_stacked_in, level_of, lies_over, stacking_parent,
}

part proofs/counting, proofs/ranks

pub type Ranking {
  pub readonly topmost_first: List<Id>,
  pub readonly layers: List<Id>,  // the nearest fixed element at or around each, or the viewport
  pub readonly hosts: List<Id>,   // the outermost banner that each is a part of, or itself
  ranks: List<Int>,               // how many elements are painted before each one
  counts: List<Int>,              // how many elements are stacked in each, itself included
}

// Whether this is the page's order. An element and what's stacked in it take up a run of ranks,
// which is inside its stacking parent's run, and comes after those of its lower siblings.
pub spec fn Ranking.fits(self, page: Page) -> Bool {
  opaque

  size = page.elements.size
  @ranks.size == size
    and @counts.size == size
    and are_layers(page, @layers)
    and are_hosts(page, @hosts)
    and (every count in @counts { count >= 1 })
    and (every id in 1..size {
      parent = stacking_parent(page, id)
      @ranks[parent] < @ranks[id] and @ranks[id] + @counts[id] <= @ranks[parent] + @counts[parent]
    })
    and (every a in 1..size, b in 1..size {
      if is_higher_sibling(page, a, b) { @ranks[a] >= @ranks[b] + @counts[b] }
    })
    and (every id in @topmost_first { id < size })
    and (every id in 0..size { @topmost_first.has(id) })
    and (every i in 0..@topmost_first.size, j in i + 1..@topmost_first.size {
      @topmost_first[i] != @topmost_first[j]
        and @ranks[@topmost_first[i]] >= @ranks[@topmost_first[j]]
    })
}

pub fn Ranking.new(page: Page) -> Ranking {
  claim result.fits(page)

  ids = List.filled_by(page.elements.size, id => Id(id))
  parents = find_stacking_parents(page)
  counts = count_contents(page, parents)
  lowest_first = ids.sorted_by(id => level(page.elements[id]))
  within_parent = rank_within_parents(page, parents, counts, lowest_first)

  var ranks = copy within_parent
  for id in 1..page.elements.size {
    invariant ranks.size == within_parent.size
    invariant every done in 1..id { ranks[done] == ranks[parents[done]] + within_parent[done] }

    invariant every rest in id..ranks.size { ranks[rest] == within_parent[rest] }

    ranks[id] += ranks[parents[id]]
  }

  Ranking {
    topmost_first: ids.sorted_by(id => -ranks[id]),
    ranks,
    counts,
    layers: find_layers(page),
    hosts: find_hosts(page),
  }
}

// Whether `upper` comes later in the order, as it does if it's among the contents of `lower`.
pub fn Ranking.is_painted_after(self, upper: Id, lower: Id) -> Bool {
  claim every page: Page {
    if @fits(page) { result == is_painted_after(page, upper, lower) }
  } by {
    ranks_give_order(self, page, upper, lower)
  }

  @ranks[upper] > @ranks[lower]
}

// Whether `upper` is painted after `lower` and all that's stacked in it.
pub fn Ranking.is_in_higher_branch(self, upper: Id, lower: Id) -> Bool {
  claim every page: Page {
    if @fits(page) { result == is_in_higher_branch(page, upper, lower) }
  } by {
    ranks_give_order(self, page, upper, lower)
  }

  @ranks[upper] >= @ranks[lower] + @counts[lower]
}

// Whether an element covers a banner wherever the two overlap.
pub fn Ranking.lies_over(self, id: Id, banner: Id) -> Bool {
  claim every page: Page {
    if @fits(page) { result == lies_over(page, id, banner) }
  } by {
    ranks_give_covers(self, page, id, banner)
  }

  if @is_in_higher_branch(id, banner) {
    not @floats_within(banner, id)
  } else {
    @floats_within(id, banner)
  }
}

// Ranks follow the stack, and not real parents. The two agree for a banner and an element that
// holds its contents, as a fixed or sticky one does. The banner's parts are in its own layer.
pub fn Ranking.is_relative(self, id: Id, banner: Id) -> Bool {
  claim every page: Page {
    if @fits(page) and holds_all(page, id) and is_banner_at(page, banner) {
      result == is_relative(page, id, banner)
    }
  } by {
    nesting.fixed_contents_change_layer(page, id, banner)
    stacking.relatives_are_stacked_together(page, id, banner)
  }

  @is_stacked_in(banner, id) or (@is_stacked_in(id, banner) and @layers[id] == @layers[banner])
}

// Whether an element is `outer` itself, or is painted as part of it.
fn Ranking.is_stacked_in(self, id: Id, outer: Id) -> Bool {
  claim every page: Page {
    if @fits(page) { result == is_stacked_in(page, id, outer) }
  } by {
    ranks_give_contents(self, page, id, outer)
  }

  @ranks[outer] <= @ranks[id] < @ranks[outer] + @counts[outer]
}

// This misses what has risen out of the host, which is above all the host's parts anyway.
fn Ranking.floats_within(self, upper: Id, lower: Id) -> Bool {
  @layers[upper] != @layers[lower] and @is_stacked_in(upper, @hosts[lower])
}

// A z may be any Int, so twice it needs more bits.
fn level(element: Element) -> i128 {
  claim result == level_of(element)

  z = element.z else return if element.anchor is :scrolling { 0 } else { 1 }
  i128(z) * 2
}

fn find_layers(page: Page) -> List<Id> {
  claim are_layers(page, result)

  var layers: List<Id> = [viewport]
  for id in 1..page.elements.size {
    element = page.elements[id]
    layers.push(if element.anchor is :fixed { id } else { layers[element.parent] })
  }

  layers
}

fn find_hosts(page: Page) -> List<Id> {
  claim are_hosts(page, result)

  var hosts: List<Id> = [viewport]
  for id in 1..page.elements.size {
    element = page.elements[id]
    outer = hosts[element.parent]
    is_part = page.elements[outer].is_banner and element.anchor is not :fixed
    hosts.push(if is_part { outer } else { id })
  }

  hosts
}

// Returns the element that each is stacked as a child of.
fn find_stacking_parents(page: Page) -> List<Id> {
  claim are_stacking_parents(page, result)

  // For each element, how far a child of it can rise, and how far a fixed one can.
  var holders: List<Id> = [viewport], holders_of_fixed: List<Id> = [viewport]
  var parents: List<Id> = [viewport]
  for id in 1..page.elements.size {
    invariant parents.size == holders.size == holders_of_fixed.size == id
    invariant every done in 0..id {
      holders[done] == holder(page, done, false)
        and holders_of_fixed[done] == holder(page, done, true)
    }

    element = page.elements[id]
    (nearest, nearest_for_fixed) = (holders[element.parent], holders_of_fixed[element.parent])
    parents.push(
      if level(element) <= 0 {
        element.parent
      } else if element.anchor is :fixed {
        nearest_for_fixed
      } else {
        nearest
      }
    )

    is_open = element.z is none and element.anchor is :scrolling
    holders.push(if is_open and not element.is_banner { nearest } else { id })
    holders_of_fixed.push(if is_open { nearest_for_fixed } else { id })
  }

  parents
}

// Returns how many elements are stacked in each, itself included.
fn count_contents(page: Page, parents: [Id]) -> List<Int> {
  proved require are_stacking_parents(page, parents)
  claim are_counts(page, result)

  elements = page.elements
  var counts = List.filled(elements.size, 1)
  for id in reverse 1..elements.size {
    invariant counts.size == elements.size and every count in counts { count >= 1 }
    invariant every parent in 0..elements.size {
      counts[parent]
        == 1 + range_list(id, elements.size).sum(child => weight(page, counts, parent, child))
    }

    spec before = counts
    counts[parents[id]] += counts[id]
    prove every parent in 0..elements.size {
      range_list(id, elements.size).sum(child => weight(page, counts, parent, child))
        == weight(page, before, parent, id)
          + range_list(id + 1, elements.size).sum(child => weight(page, before, parent, child))
    } by {
      later_weights_are_kept(page, before, counts, parent, id)
    }
  }

  counts
}

// Ranks each child within its parent, after the parent itself and the lower siblings.
fn rank_within_parents(page: Page, parents: [Id], counts: [Int], lowest_first: [Id]) -> List<Int> {
  proved require are_stacking_parents(page, parents)
  proved require are_counts(page, counts) and is_by_z(page, lowest_first)
  claim result.size == counts.size
  claim every id in 1..counts.size {
    result[id] >= 1 and result[id] + counts[id] <= counts[parents[id]]
  }

  claim every a in 1..counts.size, b in 1..counts.size {
    if is_higher_sibling(page, a, b) { result[a] >= result[b] + counts[b] }
  }

  elements = page.elements
  var ranks = List.filled(elements.size, 0), painted = List.filled(elements.size, 1)
  for at, id in lowest_first {
    invariant every parent in 0..counts.size {
      painted[parent] >= 1
        and painted[parent]
          == 1 + lowest_first[..at].sum(child => weight(page, counts, parent, child))
    }

    invariant every done in lowest_first[..at] {
      done == viewport
        or (ranks[done] >= 1 and ranks[done] + counts[done] <= painted[parents[done]])
    }

    invariant every i in 0..at, j in 0..at {
      (a, b) = (lowest_first[i], lowest_first[j])
      if is_higher_sibling(page, a, b) { ranks[a] >= ranks[b] + counts[b] }
    }

    if id == viewport { continue }
    ranks[id] = painted[parents[id]]
    painted[parents[id]] += counts[id]
  }

  prove every parent in 0..counts.size { painted[parent] == counts[parent] } by {
    order_keeps_weights(page, counts, lowest_first, parent)
  }

  ranks
}
