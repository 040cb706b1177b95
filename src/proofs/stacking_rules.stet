// Checks on the definition of what's on top: harms that it must never allow.
part of stacking

// No two elements are each on top of the other.
pub proof fn order_goes_one_way(page: Page, upper: Int, lower: Int) {
  claim if is_in_higher_branch(page, upper, lower) {
    upper != lower and not is_painted_after(page, lower, upper)
  }

  prove every a in 1..page.elements.size, b in 1..page.elements.size {
    if is_higher_sibling(page, a, b)
        and is_stacked_in(page, upper, a)
        and is_stacked_in(page, lower, b) {
      not is_in_higher_branch(page, lower, upper)
    }
  } by {
    lower_branch_is_earlier(page, upper, lower, a, b)
  }

  if is_stacked_in(page, lower, upper) { relatives_share_a_branch(page, lower, upper) }
}

// Rising never takes an element out of one that holds it.
pub proof fn nothing_leaves_its_holder(page: Page, id: Int, outer: Int) {
  require 0 <= outer < page.elements.size and is_inside(page, id, outer)
  require holds_all(page, outer)
    or (page.elements[outer].is_banner and not is_fixed_inside(page, id, outer))
  claim is_stacked_in(page, id, outer)
  decreases id

  if id != outer {
    parent = stacking_parent(page, id)
    is_fixed = page.elements[id].anchor is :fixed
    holder_is_nearest(page, page.elements[id].parent, outer, is_fixed)
    stacked_is_inside(page, id, parent)
    prove every fixed in 1..page.elements.size {
      if is_inside(page, parent, fixed) { is_inside(page, id, fixed) }
    } by {
      nesting.inside_is_transitive(page, id, parent, fixed)
    }

    nothing_leaves_its_holder(page, parent, outer)
  }
}

// Whether an element scrolls with the page and gives no z above 0, and so does all that it's
// inside.
spec fn is_ordinary(page: Page, id: Int) -> Bool {
  0 < id < page.elements.size and every outer in 1..page.elements.size {
    if is_inside(page, id, outer) {
      page.elements[outer].anchor is :scrolling and (page.elements[outer].z else 0) <= 0
    }
  }
}

// No ordinary content shows through a header or a pop-up that's only inside plain wrappers,
// wherever the two are listed, unless it asks for a z of 0 or less.
pub proof fn a_header_lies_over_ordinary_content(page: Page, header: Id, banner: Id) {
  require is_ordinary(page, banner) and page.elements[banner].is_banner
  require 0 < header < page.elements.size and page.elements[header].anchor is :fixed | :sticky(_)
  require page.elements[header].z is none or (page.elements[header].z else 0) > 0
  require every outer in 1..header {
    if is_inside(page, header, outer) {
      not holds_all(page, outer) and not page.elements[outer].is_banner
    }
  }

  claim lies_over(page, header, banner)

  only_the_viewport_holds(
    page,
    page.elements[header].parent,
    page.elements[header].anchor is :fixed,
  )
  all_are_inside_the_viewport(page, banner)
  spec lowest = branch(page, banner, viewport)
  stacked_is_inside(page, banner, lowest)
  prove is_higher_sibling(page, header, lowest)  // Both are stacked as the viewport's children.
}

spec fn are_separate_banners(page: Page, a: Int, b: Int) -> Bool {
  is_banner_at(page, a)
    and is_banner_at(page, b)
    and not is_part_of(page, a, b)
    and not is_part_of(page, b, a)
}

// Of two banners, neither a part of the other, exactly one lies over the other.
pub proof fn one_banner_is_on_top(page: Page, a: Id, b: Id) {
  require are_separate_banners(page, a, b)
  claim lies_over(page, a, b) != lies_over(page, b, a)

  floating_goes_one_way(page, a, b)
  separate_banners_are_apart(page, a, b)
  order_goes_one_way(page, a, b)
  all_are_inside_the_viewport(page, a)
  one_comes_first(page, a, b, viewport)
}

// A banner's parts are on the same side of another banner as it is. So the one on top is never
// covered by a part of the one below.
pub proof fn parts_go_with_their_banner(page: Page, id: Id, a: Id, b: Id) {
  require are_separate_banners(page, a, b) and is_part_of(page, id, a)
  claim lies_over(page, id, b) == lies_over(page, a, b)

  parts_float_alike(page, id, a, b)
  if not floats_over(page, a, b) and not floats_over(page, b, a) {
    nothing_leaves_its_holder(page, id, a)
    contents_share_their_branch(page, id, a, b)
  }
}

// Only its relatives are stacked with a banner. Each one that holds its contents is, since neither
// of the two can rise out of the other.
pub proof fn relatives_are_stacked_together(page: Page, id: Int, banner: Int) {
  spec is_stacked_with = is_stacked_in(page, banner, id)
    or (is_stacked_in(page, id, banner) and not is_fixed_inside(page, id, banner))

  claim if is_stacked_with { is_relative(page, id, banner) }
  claim if is_relative(page, id, banner) and is_banner_at(page, banner) and holds_all(page, id) {
    is_stacked_with
  }

  if is_stacked_in(page, id, banner) { stacked_is_inside(page, id, banner) }
  if holds_all(page, id) and is_inside(page, banner, id) {
    nothing_leaves_its_holder(page, banner, id)
  }
}

pub proof fn no_relative_lies_over(page: Page, id: Int, banner: Int) {
  require is_banner_at(page, banner) and is_relative(page, id, banner)
  claim not lies_over(page, id, banner)

  no_relative_floats_over(page, id, banner)
  order_goes_one_way(page, id, banner)
  if not is_inside(page, banner, id) {
    nothing_leaves_its_holder(page, id, banner)
    relatives_share_a_branch(page, id, banner)
  } else if id != banner {
    contents_are_painted_later(page, banner, id)
  }
}
