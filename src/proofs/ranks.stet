// Why comparing two ranks gives the same answer as comparing branches of the stack, and as asking
// what floats.
part of ranking

proof fn run_is_inside(ranking: Ranking, page: Page, id: Int, outer: Int) {
  require ranking.fits(page) and 0 <= id < page.elements.size and 0 <= outer
  require is_stacked_in(page, id, outer)
  claim id == outer or ranking.ranks[outer] < ranking.ranks[id]
  claim ranking.ranks[id] + ranking.counts[id] <= ranking.ranks[outer] + ranking.counts[outer]
  decreases id

  if id != outer {
    run_is_inside(ranking, page, stacking_parent(page, id), outer)
  }
}

proof fn higher_branch_ranks_higher(ranking: Ranking, page: Page, upper: Int, lower: Int) {
  require ranking.fits(page)
  require 0 <= upper < page.elements.size and 0 <= lower < page.elements.size
  claim if is_in_higher_branch(page, upper, lower) {
    ranking.ranks[upper] >= ranking.ranks[lower] + ranking.counts[lower]
  }

  // Each is within its branch's run of ranks, and the higher branch's run comes later.
  prove every a in 1..page.elements.size, b in 1..page.elements.size {
    if is_higher_sibling(page, a, b)
        and is_stacked_in(page, upper, a)
        and is_stacked_in(page, lower, b) {
      ranking.ranks[upper] >= ranking.ranks[lower] + ranking.counts[lower]
    }
  } by {
    run_is_inside(ranking, page, upper, a)
    run_is_inside(ranking, page, lower, b)
  }
}

proof fn ranks_give_order(ranking: Ranking, page: Page, upper: Int, lower: Int) {
  require ranking.fits(page)
  require 0 <= upper < page.elements.size and 0 <= lower < page.elements.size
  claim is_in_higher_branch(page, upper, lower)
    == (ranking.ranks[upper] >= ranking.ranks[lower] + ranking.counts[lower])
  claim is_painted_after(page, upper, lower) == (ranking.ranks[upper] > ranking.ranks[lower])
  claim upper == lower or ranking.ranks[upper] != ranking.ranks[lower]

  stacking.all_are_inside_the_viewport(page, upper)
  stacking.one_comes_first(page, upper, lower, viewport)
  higher_branch_ranks_higher(ranking, page, lower, upper)
  if is_stacked_in(page, upper, lower) { run_is_inside(ranking, page, upper, lower) }
}

proof fn ranks_give_contents(ranking: Ranking, page: Page, id: Int, outer: Int) {
  require ranking.fits(page)
  require 0 <= id < page.elements.size and 0 <= outer < page.elements.size
  claim is_stacked_in(page, id, outer)
    == (ranking.ranks[outer] <= ranking.ranks[id] < ranking.ranks[outer] + ranking.counts[outer])

  ranks_give_order(ranking, page, id, outer)
  if is_stacked_in(page, id, outer) { run_is_inside(ranking, page, id, outer) }
}

// An element's run of ranks is within its host's.
proof fn host_has_its_run(ranking: Ranking, page: Page, id: Int) {
  spec host = host_of(page, id)

  require ranking.fits(page) and 0 <= id < page.elements.size

  claim ranking.layers[host] == ranking.layers[id]
  claim ranking.ranks[host] <= ranking.ranks[id]
  claim ranking.ranks[id] + ranking.counts[id] <= ranking.ranks[host] + ranking.counts[host]

  nesting.part_of_its_host(page, id)
  nesting.fixed_contents_change_layer(page, id, host)
  if host != id { stacking.nothing_leaves_its_holder(page, id, host) }
  run_is_inside(ranking, page, id, host)
}

spec fn Ranking.has_floating_rank(self, upper: Int, lower: Int) -> Bool {
  host = @hosts.get(lower) else return false
  @layers.get(upper) != @layers.get(lower)
    and @ranks.get(upper) is some(rank)
    and @ranks.get(host) is some(first)
    and @counts.get(host) is some(count)
    and first <= rank < first + count
}

// What floats over an element is stacked in its host, or else has risen above it.
proof fn ranks_give_floating(ranking: Ranking, page: Page, upper: Int, lower: Int) {
  spec host = host_of(page, lower)

  require ranking.fits(page)
  require 0 <= upper < page.elements.size and 0 <= lower < page.elements.size

  claim if ranking.has_floating_rank(upper, lower) { floats_over(page, upper, lower) }
  claim if floats_over(page, upper, lower) {
    ranking.has_floating_rank(upper, lower)
      or ranking.ranks[upper] >= ranking.ranks[lower] + ranking.counts[lower]
  }

  stacking.floats_inside_the_host(page, upper, lower)
  host_has_its_run(ranking, page, lower)
  ranks_give_order(ranking, page, upper, host)
  if is_stacked_in(page, upper, host) { stacking.stacked_is_inside(page, upper, host) }
  if is_inside(page, upper, host) and upper != host {
    stacking.contents_are_painted_later(page, upper, host)
  }
}

proof fn ranks_give_covers(ranking: Ranking, page: Page, id: Int, banner: Int) {
  require ranking.fits(page)
  require 0 <= id < page.elements.size and 0 <= banner < page.elements.size
  claim lies_over(page, id, banner)
    == if ranking.ranks[id] >= ranking.ranks[banner] + ranking.counts[banner] {
      not ranking.has_floating_rank(banner, id)
    } else {
      ranking.has_floating_rank(id, banner)
    }

  ranks_give_order(ranking, page, id, banner)
  ranks_give_floating(ranking, page, id, banner)
  ranks_give_floating(ranking, page, banner, id)
  stacking.floating_goes_one_way(page, id, banner)
}

proof fn later_in_a_layer_lies_over_too(
  ranking: Ranking,
  page: Page,
  later: Int,
  upper: Int,
  banner: Int,
) {
  spec host = host_of(page, later)

  require ranking.fits(page)
  require every id in [later, upper, banner] { 0 <= id < page.elements.size }
  require ranking.ranks[later] > ranking.ranks[upper]
    and layer_of(page, later) == layer_of(page, upper)
  require lies_over(page, upper, banner)

  claim lies_over(page, later, banner)

  ranks_give_covers(ranking, page, later, banner)
  host_has_its_run(ranking, page, banner)
  if ranking.has_floating_rank(banner, later) {
    ranks_give_floating(ranking, page, banner, later)
    stacking.floats_inside_the_host(page, banner, later)
    stacking.floats_inside_the_host(page, upper, banner)
    prove not floats_over(page, upper, banner)  // It lies over the banner by the order alone.

    // So `upper` is between the two in the order, and the banner would float over it as well.
    host_has_its_run(ranking, page, later)
    ranks_give_contents(ranking, page, upper, host)
    stacking.stacked_is_inside(page, upper, host)
    nesting.host_is_outermost(page, upper, host)
    nesting.host_is_its_own(page, later)
    ranks_give_floating(ranking, page, banner, upper)
  }
}

pub proof fn Ranking.lists_all_from_the_top(self, page: Page) {
  require @fits(page)
  claim every id in @topmost_first { id < page.elements.size }
  claim every id in 0..page.elements.size { @topmost_first.has(id) }
  claim every i in 0..@topmost_first.size, j in i + 1..@topmost_first.size {
    is_painted_after(page, @topmost_first[i], @topmost_first[j])
      and not is_painted_after(page, @topmost_first[j], @topmost_first[i])
  } by {
    ranks_give_order(self, page, @topmost_first[i], @topmost_first[j])
    ranks_give_order(self, page, @topmost_first[j], @topmost_first[i])
  }
}

// What's painted after something that's over a banner is painted after the banner's host. If the
// two are in one layer, it's over the banner too.
pub proof fn Ranking.later_lies_over_too(self, page: Page, later: Id, upper: Id, banner: Id) {
  require @fits(page) and every id in [later, upper, banner] { id < page.elements.size }
  claim if (later == upper or is_painted_after(page, later, upper))
      and lies_over(page, upper, banner) {
    is_painted_after(page, later, @hosts[banner])
      and (lies_over(page, later, banner) or @layers[later] != @layers[upper])
  }

  if (later == upper or is_painted_after(page, later, upper)) and lies_over(page, upper, banner) {
    ranks_give_order(self, page, later, upper)
    ranks_give_order(self, page, later, @hosts[banner])
    ranks_give_covers(self, page, upper, banner)
    host_has_its_run(self, page, banner)
    if later != upper and @layers[later] == @layers[upper] {
      later_in_a_layer_lies_over_too(self, page, later, upper, banner)
    }
  }
}

pub proof fn Ranking.survives(self, page: Page, id: Id, change: Change) {
  require @fits(page)
  claim @fits(page.after(id, change))

  spec after = page.after(id, change)
  prove every other in 0..page.elements.size {
    layer_of(after, other) == layer_of(page, other)
      and host_of(after, other) == host_of(page, other)
      and stacking_parent(after, other) == stacking_parent(page, other)
  }
}
