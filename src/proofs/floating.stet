// Why looking at one banner, an element's host, finds all that floats over it.
part of stacking

pub proof fn floats_inside_the_host(page: Page, upper: Int, lower: Int) {
  spec host = host_of(page, lower)

  require 0 <= lower < page.elements.size

  claim floats_over(page, upper, lower)
    == (is_inside(page, upper, host) and layer_of(page, upper) != layer_of(page, lower))
  claim if floats_over(page, upper, lower) { layer_of(page, upper) > host >= layer_of(page, lower) }

  nesting.part_of_its_host(page, lower)
  nesting.fixed_contents_change_layer(page, lower, host)
  prove every outer in 0..page.elements.size {
    if (outer == lower or page.elements[outer].is_banner)
        and is_part_of(page, lower, outer)
        and is_fixed_inside(page, upper, outer) {
      is_inside(page, upper, host) and layer_of(page, upper) != layer_of(page, lower)
    }
  } by {
    if outer != lower { nesting.host_is_outermost(page, lower, outer) }
    nesting.part_of_its_host(page, outer)
    nesting.inside_is_transitive(page, upper, outer, host)
  }
}

pub proof fn floating_goes_one_way(page: Page, a: Int, b: Int) {
  require 0 <= a < page.elements.size and 0 <= b < page.elements.size
  claim not (floats_over(page, a, b) and floats_over(page, b, a))

  floats_inside_the_host(page, a, b)
  floats_inside_the_host(page, b, a)
}

proof fn no_relative_floats_over(page: Page, id: Int, banner: Int) {
  require 0 <= banner < page.elements.size
  require is_relative(page, id, banner)
  claim not floats_over(page, id, banner)
}

// If one of two separate banners is inside the other, it floats over it.
proof fn separate_banners_are_apart(page: Page, a: Int, b: Int) {
  require are_separate_banners(page, a, b)
  claim if is_stacked_in(page, a, b) { floats_over(page, a, b) }
  claim if is_stacked_in(page, b, a) { floats_over(page, b, a) }

  if is_stacked_in(page, a, b) { stacked_is_inside(page, a, b) }
  if is_stacked_in(page, b, a) { stacked_is_inside(page, b, a) }  // It's the same either way round.
}

proof fn parts_float_alike(page: Page, id: Int, banner: Int, other: Int) {
  spec host = host_of(page, other)

  require is_banner_at(page, banner) and is_part_of(page, id, banner)
  require 0 <= other < page.elements.size

  claim floats_over(page, id, other) == floats_over(page, banner, other)
  claim floats_over(page, other, id) == floats_over(page, other, banner)

  nesting.host_is_outermost(page, id, banner)
  floats_inside_the_host(page, other, id)
  floats_inside_the_host(page, other, banner)
  floats_inside_the_host(page, id, other)
  floats_inside_the_host(page, banner, other)
  if is_inside(page, banner, host) { nesting.inside_is_transitive(page, id, banner, host) }
  if is_inside(page, id, host) { nesting.one_is_inside_the_other(page, id, banner, host) }
}
