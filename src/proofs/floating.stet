// Why looking at one banner, an element's host, finds all that floats over it.
part of stacking

proof fn floats_inside_the_host(page: Page, upper: Int, lower: Int) {
  spec host = host_of(page, lower)

  require 0 <= lower < page.elements.size

  claim floats_over(page, upper, lower)
    == (is_inside(page, upper, host) and layer_of(page, upper) != layer_of(page, lower))
  claim if floats_over(page, upper, lower) { layer_of(page, upper) > host >= layer_of(page, lower) }

  nesting.part_of_its_host(page, lower)
  nesting.fixed_contents_change_layer(page, lower, host)
  prove every outer in 0..page.elements.size {
    if (outer == lower or page.elements[outer].is_banner)
        and is_part_of(page, lower, outer)
        and is_fixed_inside(page, upper, outer) {
      is_inside(page, upper, host) and layer_of(page, upper) != layer_of(page, lower)
    }
  } by {
    if outer != lower { nesting.host_is_outermost(page, lower, outer) }
    nesting.part_of_its_host(page, outer)
    nesting.inside_is_transitive(page, upper, outer, host)
  }
}

pub proof fn floating_goes_one_way(page: Page, a: Int, b: Int) {
  require 0 <= a < page.elements.size and 0 <= b < page.elements.size
  claim not (floats_over(page, a, b) and floats_over(page, b, a))

  floats_inside_the_host(page, a, b)
  floats_inside_the_host(page, b, a)
}

proof fn no_relative_floats_over(page: Page, id: Int, banner: Int) {
  require 0 <= banner < page.elements.size
  require is_inside(page, banner, id) or is_part_of(page, id, banner)
  claim not floats_over(page, id, banner)

  nesting.fixed_contents_change_layer(page, id, banner)
}

// If one of two separate banners is inside the other, it floats over it.
proof fn separate_banners_are_apart(page: Page, a: Int, b: Int) {
  require are_separate_banners(page, a, b)
  claim if is_stacked_in(page, a, b) { floats_over(page, a, b) }
  claim if is_stacked_in(page, b, a) { floats_over(page, b, a) }

  if is_stacked_in(page, a, b) { stacked_is_inside(page, a, b) }
  if is_stacked_in(page, b, a) { stacked_is_inside(page, b, a) }  // It's the same either way round.
}

proof fn parts_float_alike(page: Page, id: Int, banner: Int, other: Int) {
  spec host = host_of(page, other)

  require page.elements.get(banner)?.is_banner == true and is_part_of(page, id, banner)
  require 0 <= other < page.elements.size

  claim floats_over(page, id, other) == floats_over(page, banner, other)
  claim floats_over(page, other, id) == floats_over(page, other, banner)

  nesting.host_is_outermost(page, id, banner)
  floats_inside_the_host(page, other, id)
  floats_inside_the_host(page, other, banner)
  floats_inside_the_host(page, id, other)
  floats_inside_the_host(page, banner, other)
  if is_inside(page, banner, host) { nesting.inside_is_transitive(page, id, banner, host) }
  if is_inside(page, id, host) { nesting.one_is_inside_the_other(page, id, banner, host) }
}

// An element's run of ranks is within its host's.
proof fn host_has_its_run(stacking: Stacking, page: Page, id: Int) {
  spec host = host_of(page, id)

  require stacking.fits(page) and 0 <= id < page.elements.size

  claim stacking.layers[host] == stacking.layers[id]
  claim stacking.ranks[host] <= stacking.ranks[id]
  claim stacking.ranks[id] + stacking.counts[id] <= stacking.ranks[host] + stacking.counts[host]

  nesting.part_of_its_host(page, id)
  nesting.fixed_contents_change_layer(page, id, host)
  if host != id { nothing_leaves_its_holder(page, id, host) }
  run_is_inside(stacking, page, id, host)
}

spec fn Stacking.has_floating_rank(self, upper: Int, lower: Int) -> Bool {
  host = @hosts.get(lower) else return false
  @layers.get(upper) != @layers.get(lower)
    and @ranks.get(upper) is some(rank)
    and @ranks.get(host) is some(first)
    and @counts.get(host) is some(count)
    and first <= rank < first + count
}

// What floats over an element is stacked in its host, or else has risen above it.
proof fn ranks_give_floating(stacking: Stacking, page: Page, upper: Int, lower: Int) {
  spec host = host_of(page, lower)

  require stacking.fits(page)
  require 0 <= upper < page.elements.size and 0 <= lower < page.elements.size

  claim if stacking.has_floating_rank(upper, lower) { floats_over(page, upper, lower) }
  claim if floats_over(page, upper, lower) {
    stacking.has_floating_rank(upper, lower)
      or stacking.ranks[upper] >= stacking.ranks[lower] + stacking.counts[lower]
  }

  floats_inside_the_host(page, upper, lower)
  host_has_its_run(stacking, page, lower)
  ranks_give_order(stacking, page, upper, host)
  if is_stacked_in(page, upper, host) { stacked_is_inside(page, upper, host) }
  if is_inside(page, upper, host) and upper != host {
    contents_are_painted_later(page, upper, host)
  }
}

proof fn ranks_give_covers(stacking: Stacking, page: Page, id: Int, banner: Int) {
  require stacking.fits(page)
  require 0 <= id < page.elements.size and 0 <= banner < page.elements.size
  claim lies_over(page, id, banner)
    == if stacking.ranks[id] >= stacking.ranks[banner] + stacking.counts[banner] {
      not stacking.has_floating_rank(banner, id)
    } else {
      stacking.has_floating_rank(id, banner)
    }

  ranks_give_order(stacking, page, id, banner)
  ranks_give_floating(stacking, page, id, banner)
  ranks_give_floating(stacking, page, banner, id)
  floating_goes_one_way(page, id, banner)
}

proof fn later_in_a_layer_is_over_too(
  stacking: Stacking,
  page: Page,
  later: Int,
  upper: Int,
  banner: Int,
) {
  spec host = host_of(page, later)

  require stacking.fits(page)
  require every id in [later, upper, banner] { 0 <= id < page.elements.size }
  require stacking.ranks[later] > stacking.ranks[upper]
    and layer_of(page, later) == layer_of(page, upper)
  require lies_over(page, upper, banner)

  claim lies_over(page, later, banner)

  ranks_give_covers(stacking, page, later, banner)
  host_has_its_run(stacking, page, banner)
  if stacking.has_floating_rank(banner, later) {
    ranks_give_floating(stacking, page, banner, later)
    floats_inside_the_host(page, banner, later)
    floats_inside_the_host(page, upper, banner)
    prove not floats_over(page, upper, banner)

    // So `upper` is between the two in the order, and the banner would float over it as well.
    host_has_its_run(stacking, page, later)
    ranks_give_contents(stacking, page, upper, host)
    stacked_is_inside(page, upper, host)
    nesting.host_is_outermost(page, upper, host)
    nesting.host_is_its_own(page, later)
    ranks_give_floating(stacking, page, banner, upper)
  }
}
