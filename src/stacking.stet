// The order in which a page's elements are painted. A parent is painted first, and then its
// children by their z, each with all that's inside it. A tie goes by the order of the page. An
// element whose z is above 0 rises out of plain wrappers, and counts as a child of what holds it.
// A missing z counts as 0, or as a half if the element is fixed or sticky.
import ./nesting { host_of, is_fixed_inside, is_part_of, layer_of }
import ./page { Change, Element, Id, Page, is_inside, viewport }

part proofs/floating, proofs/painting_order, proofs/rising

// Whether an element keeps all its contents in its own place in the order.
pub spec fn holds_all(page: Page, id: Int) -> Bool {
  element = page.elements.get(id) else return false
  id == viewport or element.z is not none or element.anchor is :fixed | :sticky(_)
}

// The nearest element, from `outer` outward, that a rising element can't leave.
pub spec fn holder(page: Page, outer: Int, is_fixed: Bool) -> Int {
  claim result == viewport or 0 < result <= outer < page.elements.size
  decreases outer

  if not 0 < outer < page.elements.size { return viewport }
  if holds_all(page, outer) or (page.elements[outer].is_banner and not is_fixed) { return outer }
  holder(page, page.elements[outer].parent, is_fixed)
}

// The z that an element is stacked by, in halves.
pub spec fn level_of(element: Element) -> Int {
  if element.z is some(z) { return 2 * z }
  if element.anchor is :fixed | :sticky(_) { 1 } else { 0 }
}

// The element that this one is stacked as a child of.
pub spec fn stacking_parent(page: Page, id: Int) -> Int {
  claim result == viewport or 0 < result < id < page.elements.size

  if not 0 < id < page.elements.size { return viewport }
  element = page.elements[id]
  if level_of(element) > 0 {
    holder(page, element.parent, element.anchor is :fixed)
  } else {
    element.parent
  }
}

// Whether an element is `outer` itself, or is painted as part of it.
pub spec fn is_stacked_in(page: Page, id: Int, outer: Int) -> Bool {
  claim if result { outer <= id }
  decreases id

  id == outer
    or (0 < id < page.elements.size and is_stacked_in(page, stacking_parent(page, id), outer))
}

// Whether the banner is painted as part of an element, or the element as one of the banner's parts.
pub spec fn is_stacked_with(page: Page, id: Int, banner: Int) -> Bool {
  is_stacked_in(page, banner, id)
    or (is_stacked_in(page, id, banner) and not is_fixed_inside(page, id, banner))
}

pub spec fn is_higher_sibling(page: Page, upper: Int, lower: Int) -> Bool {
  if not (0 < upper < page.elements.size and 0 < lower < page.elements.size) { return false }
  (a, b) = (level_of(page.elements[upper]), level_of(page.elements[lower]))
  stacking_parent(page, upper) == stacking_parent(page, lower)
    and (a > b or (a == b and upper > lower))
}

// Whether two elements are in different branches of the stack, and `upper` is in the higher one.
pub spec fn is_in_higher_branch(page: Page, upper: Int, lower: Int) -> Bool {
  any a in 1..page.elements.size, b in 1..page.elements.size {
    is_higher_sibling(page, a, b)
      and is_stacked_in(page, upper, a)
      and is_stacked_in(page, lower, b)
  }
}

pub spec fn is_painted_after(page: Page, upper: Int, lower: Int) -> Bool {
  is_in_higher_branch(page, upper, lower) or (upper != lower and is_stacked_in(page, upper, lower))
}

// Whether `upper` is fixed inside `lower`, or inside a banner that `lower` is a part of.
pub spec fn floats_over(page: Page, upper: Int, lower: Int) -> Bool {
  any outer in 0..page.elements.size {
    (outer == lower or page.elements[outer].is_banner)
      and is_part_of(page, lower, outer)
      and is_fixed_inside(page, upper, outer)
  }
}

// Whether an element covers a banner wherever the two overlap. Floating outranks the order.
pub spec fn lies_over(page: Page, id: Int, banner: Int) -> Bool {
  floats_over(page, id, banner)
    or (is_in_higher_branch(page, id, banner) and not floats_over(page, banner, id))
}

pub type Stacking {
  pub readonly topmost_first: List<Id>,
  pub readonly layers: List<Id>,  // the nearest fixed element at or around each, or the viewport
  pub readonly hosts: List<Id>,   // the outermost banner that each is a part of, or itself
  ranks: List<Int>,               // how many elements are painted before each one
  counts: List<Int>,              // how many elements are stacked in each, itself included
}

// Whether this is the page's order. An element and what's stacked in it take up a run of ranks,
// which is inside its stacking parent's run, and comes after those of its lower siblings.
pub spec fn Stacking.fits(self, page: Page) -> Bool {
  opaque

  size = page.elements.size
  @ranks.size == size
    and @counts.size == size
    and are_layers(page, @layers)
    and are_hosts(page, @hosts)
    and (every count in @counts { count >= 1 })
    and (every id in 1..size {
      parent = stacking_parent(page, id)
      @ranks[parent] < @ranks[id] and @ranks[id] + @counts[id] <= @ranks[parent] + @counts[parent]
    })
    and (every a in 1..size, b in 1..size {
      if is_higher_sibling(page, a, b) { @ranks[a] >= @ranks[b] + @counts[b] }
    })
    and (every id in @topmost_first { id < size })
    and (every id in 0..size { @topmost_first.has(id) })
    and (every i in 0..@topmost_first.size, j in i + 1..@topmost_first.size {
      @topmost_first[i] != @topmost_first[j]
        and @ranks[@topmost_first[i]] >= @ranks[@topmost_first[j]]
    })
}

pub fn Stacking.new(page: Page) -> Stacking {
  claim result.fits(page)

  ids = List.filled_by(page.elements.size, id => Id(id))
  parents = find_stacking_parents(page)
  counts = count_contents(page, parents)
  lowest_first = ids.sorted_by(id => level(page.elements[id]))
  within_parent = rank_within_parents(page, parents, counts, lowest_first)

  var ranks = copy within_parent
  for id in 1..page.elements.size {
    invariant ranks.size == within_parent.size
    invariant every done in 1..id { ranks[done] == ranks[parents[done]] + within_parent[done] }

    invariant every rest in id..ranks.size { ranks[rest] == within_parent[rest] }

    ranks[id] += ranks[parents[id]]
  }

  Stacking {
    topmost_first: ids.sorted_by(id => -ranks[id]),
    ranks,
    counts,
    layers: find_layers(page),
    hosts: find_hosts(page),
  }
}

// A z may be any Int, so twice it needs more bits.
fn level(element: Element) -> i128 {
  claim result == level_of(element)

  z = element.z else return if element.anchor is :scrolling { 0 } else { 1 }
  i128(z) * 2
}

fn find_layers(page: Page) -> List<Id> {
  claim are_layers(page, result)

  var layers: List<Id> = [viewport]
  for id in 1..page.elements.size {
    element = page.elements[id]
    layers.push(if element.anchor is :fixed { id } else { layers[element.parent] })
  }

  layers
}

fn find_hosts(page: Page) -> List<Id> {
  claim are_hosts(page, result)

  var hosts: List<Id> = [viewport]
  for id in 1..page.elements.size {
    element = page.elements[id]
    outer = hosts[element.parent]
    is_part = page.elements[outer].is_banner and element.anchor is not :fixed
    hosts.push(if is_part { outer } else { id })
  }

  hosts
}

// Returns the element that each is stacked as a child of.
fn find_stacking_parents(page: Page) -> List<Id> {
  claim are_stacking_parents(page, result)

  // For each element, how far a child of it can rise, and how far a fixed one can.
  var holders: List<Id> = [viewport], holders_of_fixed: List<Id> = [viewport]
  var parents: List<Id> = [viewport]
  for id in 1..page.elements.size {
    invariant parents.size == holders.size == holders_of_fixed.size == id
    invariant every done in 0..id {
      holders[done] == holder(page, done, false)
        and holders_of_fixed[done] == holder(page, done, true)
    }

    element = page.elements[id]
    (nearest, nearest_for_fixed) = (holders[element.parent], holders_of_fixed[element.parent])
    parents.push(
      if level(element) <= 0 {
        element.parent
      } else if element.anchor is :fixed {
        nearest_for_fixed
      } else {
        nearest
      }
    )

    is_open = element.z is none and element.anchor is :scrolling
    holders.push(if is_open and not element.is_banner { nearest } else { id })
    holders_of_fixed.push(if is_open { nearest_for_fixed } else { id })
  }

  parents
}

// Returns how many elements are stacked in each, itself included.
fn count_contents(page: Page, parents: [Id]) -> List<Int> {
  proved require are_stacking_parents(page, parents)
  claim are_counts(page, result)

  elements = page.elements
  var counts = List.filled(elements.size, 1)
  for id in reverse 1..elements.size {
    invariant counts.size == elements.size and every count in counts { count >= 1 }
    invariant every parent in 0..elements.size {
      counts[parent]
        == 1 + range_list(id, elements.size).sum(child => weight(page, counts, parent, child))
    }

    spec before = counts
    counts[parents[id]] += counts[id]
    prove every parent in 0..elements.size {
      range_list(id, elements.size).sum(child => weight(page, counts, parent, child))
        == weight(page, before, parent, id)
          + range_list(id + 1, elements.size).sum(child => weight(page, before, parent, child))
    } by {
      later_weights_are_kept(page, before, counts, parent, id)
    }
  }

  counts
}

// Ranks each child within its parent, after the parent itself and the lower siblings.
fn rank_within_parents(page: Page, parents: [Id], counts: [Int], lowest_first: [Id]) -> List<Int> {
  proved require are_stacking_parents(page, parents)
  proved require are_counts(page, counts) and is_by_z(page, lowest_first)
  claim result.size == counts.size
  claim every id in 1..counts.size {
    result[id] >= 1 and result[id] + counts[id] <= counts[parents[id]]
  }

  claim every a in 1..counts.size, b in 1..counts.size {
    if is_higher_sibling(page, a, b) { result[a] >= result[b] + counts[b] }
  }

  elements = page.elements
  var ranks = List.filled(elements.size, 0), painted = List.filled(elements.size, 1)
  for at, id in lowest_first {
    invariant every parent in 0..counts.size {
      painted[parent] >= 1
        and painted[parent]
          == 1 + lowest_first[..at].sum(child => weight(page, counts, parent, child))
    }

    invariant every done in lowest_first[..at] {
      done == viewport
        or (ranks[done] >= 1 and ranks[done] + counts[done] <= painted[parents[done]])
    }

    invariant every i in 0..at, j in 0..at {
      (a, b) = (lowest_first[i], lowest_first[j])
      if is_higher_sibling(page, a, b) { ranks[a] >= ranks[b] + counts[b] }
    }

    if id == viewport { continue }
    ranks[id] = painted[parents[id]]
    painted[parents[id]] += counts[id]
  }

  prove every parent in 0..counts.size { painted[parent] == counts[parent] } by {
    order_keeps_weights(page, counts, lowest_first, parent)
  }

  ranks
}

pub fn Stacking.is_after(self, upper: Id, lower: Id) -> Bool {
  claim every page: Page {
    if @fits(page) { result == is_painted_after(page, upper, lower) }
  } by {
    ranks_give_order(self, page, upper, lower)
  }

  @ranks[upper] > @ranks[lower]
}

// Whether `upper` is painted after `lower` and all that's stacked in it.
pub fn Stacking.is_above(self, upper: Id, lower: Id) -> Bool {
  claim every page: Page {
    if @fits(page) { result == is_in_higher_branch(page, upper, lower) }
  } by {
    ranks_give_order(self, page, upper, lower)
  }

  @ranks[upper] >= @ranks[lower] + @counts[lower]
}

// Whether an element is `outer` itself, or is painted as part of it.
fn Stacking.is_within(self, id: Id, outer: Id) -> Bool {
  claim every page: Page {
    if @fits(page) { result == is_stacked_in(page, id, outer) }
  } by {
    ranks_give_contents(self, page, id, outer)
  }

  @ranks[outer] <= @ranks[id] < @ranks[outer] + @counts[outer]
}

// A banner's parts are those of its contents that are in its own layer.
pub fn Stacking.is_with(self, id: Id, banner: Id) -> Bool {
  claim every page: Page {
    if @fits(page) { result == is_stacked_with(page, id, banner) }
  } by {
    nesting.fixed_contents_change_layer(page, id, banner)
    only_relatives_are_stacked_with(page, id, banner)
  }

  @is_within(banner, id) or (@is_within(id, banner) and @layers[id] == @layers[banner])
}

// This misses what has risen out of the host, which is above all the host's parts anyway.
fn Stacking.floats_within(self, upper: Id, lower: Id) -> Bool {
  @layers[upper] != @layers[lower] and @is_within(upper, @hosts[lower])
}

pub fn Stacking.is_over(self, id: Id, banner: Id) -> Bool {
  claim every page: Page {
    if @fits(page) { result == lies_over(page, id, banner) }
  } by {
    ranks_give_covers(self, page, id, banner)
  }

  if @is_above(id, banner) { not @floats_within(banner, id) } else { @floats_within(id, banner) }
}

pub proof fn Stacking.lists_all_from_the_top(self, page: Page) {
  require @fits(page)
  claim every id in @topmost_first { id < page.elements.size }
  claim every id in 0..page.elements.size { @topmost_first.has(id) }
  claim every i in 0..@topmost_first.size, j in i + 1..@topmost_first.size {
    is_painted_after(page, @topmost_first[i], @topmost_first[j])
      and not is_painted_after(page, @topmost_first[j], @topmost_first[i])
  } by {
    ranks_give_order(self, page, @topmost_first[i], @topmost_first[j])
    ranks_give_order(self, page, @topmost_first[j], @topmost_first[i])
  }
}

// What's painted after something that's over a banner is painted after the banner's host. If the
// two are in one layer, it's over the banner too.
pub proof fn Stacking.later_is_over_too(self, page: Page, later: Id, upper: Id, banner: Id) {
  require @fits(page) and every id in [later, upper, banner] { id < page.elements.size }
  claim if (later == upper or is_painted_after(page, later, upper))
      and lies_over(page, upper, banner) {
    is_painted_after(page, later, @hosts[banner])
      and (lies_over(page, later, banner) or @layers[later] != @layers[upper])
  }

  if (later == upper or is_painted_after(page, later, upper)) and lies_over(page, upper, banner) {
    ranks_give_order(self, page, later, upper)
    ranks_give_order(self, page, later, @hosts[banner])
    ranks_give_covers(self, page, upper, banner)
    host_has_its_run(self, page, banner)
    if later != upper and @layers[later] == @layers[upper] {
      later_in_a_layer_is_over_too(self, page, later, upper, banner)
    }
  }
}

pub proof fn Stacking.survives(self, page: Page, id: Id, change: Change) {
  require @fits(page)
  claim @fits(page.after(id, change))

  spec after = page.after(id, change)
  prove every other in 0..page.elements.size {
    layer_of(after, other) == layer_of(page, other)
      and host_of(after, other) == host_of(page, other)
      and stacking_parent(after, other) == stacking_parent(page, other)
  }
}

// No two elements are each on top of the other.
pub proof fn order_goes_one_way(page: Page, upper: Int, lower: Int) {
  claim if is_in_higher_branch(page, upper, lower) {
    upper != lower and not is_painted_after(page, lower, upper)
  }

  prove every a in 1..page.elements.size, b in 1..page.elements.size {
    if is_higher_sibling(page, a, b)
        and is_stacked_in(page, upper, a)
        and is_stacked_in(page, lower, b) {
      not is_in_higher_branch(page, lower, upper)
    }
  } by {
    lower_branch_is_earlier(page, upper, lower, a, b)
  }

  if is_stacked_in(page, lower, upper) { relatives_share_a_branch(page, lower, upper) }
}

// Rising never takes an element out of one that holds it.
pub proof fn nothing_leaves_its_holder(page: Page, id: Int, outer: Int) {
  require 0 <= outer < page.elements.size and is_inside(page, id, outer)
  require holds_all(page, outer)
    or (page.elements[outer].is_banner and not is_fixed_inside(page, id, outer))
  claim is_stacked_in(page, id, outer)
  decreases id

  if id != outer {
    parent = stacking_parent(page, id)
    is_fixed = page.elements[id].anchor is :fixed
    holder_is_nearest(page, page.elements[id].parent, outer, is_fixed)
    stacked_is_inside(page, id, parent)
    prove every fixed in 1..page.elements.size {
      if is_inside(page, parent, fixed) { is_inside(page, id, fixed) }
    } by {
      nesting.inside_is_transitive(page, id, parent, fixed)
    }

    nothing_leaves_its_holder(page, parent, outer)
  }
}

// Whether an element scrolls with the page and gives no z above 0, and so does all that it's
// inside.
spec fn is_ordinary(page: Page, id: Int) -> Bool {
  0 < id < page.elements.size and every outer in 1..page.elements.size {
    if is_inside(page, id, outer) {
      page.elements[outer].anchor is :scrolling and (page.elements[outer].z else 0) <= 0
    }
  }
}

// No ordinary content shows through a header or a pop-up that's only inside plain wrappers,
// wherever the two are listed, unless it asks for a z of 0 or less.
pub proof fn a_header_lies_over_ordinary_content(page: Page, header: Id, banner: Id) {
  require is_ordinary(page, banner) and page.elements[banner].is_banner
  require 0 < header < page.elements.size and page.elements[header].anchor is :fixed | :sticky(_)
  require page.elements[header].z is none or (page.elements[header].z else 0) > 0
  require every outer in 1..header {
    if is_inside(page, header, outer) {
      not holds_all(page, outer) and not page.elements[outer].is_banner
    }
  }

  claim lies_over(page, header, banner)

  only_the_viewport_holds(
    page,
    page.elements[header].parent,
    page.elements[header].anchor is :fixed,
  )
  all_are_inside_the_viewport(page, banner)
  spec lowest = branch(page, banner, viewport)
  stacked_is_inside(page, banner, lowest)
  prove is_higher_sibling(page, header, lowest)  // Both are stacked as the viewport's children.
}

spec fn are_separate_banners(page: Page, a: Int, b: Int) -> Bool {
  page.elements.get(a)?.is_banner == true
    and page.elements.get(b)?.is_banner == true
    and not is_part_of(page, a, b)
    and not is_part_of(page, b, a)
}

// Of two banners, neither a part of the other, exactly one lies over the other.
pub proof fn one_banner_is_on_top(page: Page, a: Id, b: Id) {
  require are_separate_banners(page, a, b)
  claim lies_over(page, a, b) != lies_over(page, b, a)

  floating_goes_one_way(page, a, b)
  separate_banners_are_apart(page, a, b)
  order_goes_one_way(page, a, b)
  all_are_inside_the_viewport(page, a)
  one_comes_first(page, a, b, viewport)
}

// A banner's parts are on the same side of another banner as it is. So the one on top is never
// covered by a part of the one below.
pub proof fn parts_go_with_their_banner(page: Page, id: Id, a: Id, b: Id) {
  require are_separate_banners(page, a, b) and is_part_of(page, id, a)
  claim lies_over(page, id, b) == lies_over(page, a, b)

  parts_float_alike(page, id, a, b)
  if not floats_over(page, a, b) and not floats_over(page, b, a) {
    nothing_leaves_its_holder(page, id, a)
    contents_share_their_branch(page, id, a, b)
  }
}

pub proof fn only_relatives_are_stacked_with(page: Page, id: Int, banner: Int) {
  claim if is_stacked_with(page, id, banner) {
    is_inside(page, banner, id) or is_part_of(page, id, banner)
  }

  if is_stacked_in(page, id, banner) { stacked_is_inside(page, id, banner) }
}

pub proof fn no_relative_lies_over(page: Page, id: Int, banner: Int) {
  require page.elements.get(banner)?.is_banner == true
  require is_inside(page, banner, id)
    or (is_inside(page, id, banner) and not is_fixed_inside(page, id, banner))
  claim not lies_over(page, id, banner)

  no_relative_floats_over(page, id, banner)
  order_goes_one_way(page, id, banner)
  if not is_inside(page, banner, id) {
    nothing_leaves_its_holder(page, id, banner)
    relatives_share_a_branch(page, id, banner)
  } else if id != banner {
    contents_are_painted_later(page, banner, id)
  }
}
