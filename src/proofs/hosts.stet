// Why an element's layer and its host are enough to tell which banners it's a part of.
part of nesting

pub proof fn inside_is_transitive(page: Page, id: Int, middle: Int, outer: Int) {
  require is_inside(page, id, middle) and is_inside(page, middle, outer)
  claim is_inside(page, id, outer)
  decreases id

  if id != middle {
    inside_is_transitive(page, page.elements[id].parent, middle, outer)
  }
}

pub proof fn one_is_inside_the_other(page: Page, id: Int, a: Int, b: Int) {
  require is_inside(page, id, a) and is_inside(page, id, b)
  claim is_inside(page, a, b) or is_inside(page, b, a)
  decreases id

  if id != a and id != b {
    one_is_inside_the_other(page, page.elements[id].parent, a, b)
  }
}

pub proof fn fixed_contents_change_layer(page: Page, id: Int, banner: Int) {
  require 0 <= banner < page.elements.size
  claim is_fixed_inside(page, id, banner)
    == (is_inside(page, id, banner) and layer_of(page, id) != layer_of(page, banner))
}

pub proof fn part_of_its_host(page: Page, id: Int) {
  require 0 <= id < page.elements.size
  claim is_inside(page, id, host_of(page, id))
  claim layer_of(page, host_of(page, id)) == layer_of(page, id)
  decreases id

  if id > viewport { part_of_its_host(page, page.elements[id].parent) }
}

pub proof fn host_is_its_own(page: Page, id: Int) {
  require 0 <= id < page.elements.size
  claim host_of(page, host_of(page, id)) == host_of(page, id)
  decreases id

  if id > viewport { host_is_its_own(page, page.elements[id].parent) }
}

// A banner's parts have the host that it does.
pub proof fn host_is_outermost(page: Page, id: Int, banner: Int) {
  require is_banner_at(page, banner) and is_inside(page, id, banner)
  require layer_of(page, id) == layer_of(page, banner)
  claim host_of(page, id) == host_of(page, banner)
  decreases id

  if id != banner { host_is_outermost(page, page.elements[id].parent, banner) }
}
