// An element is pinned if it's fixed or sticky. The outermost of those are a page's headers and
// pop-ups, which --group charges as one cover each, and which --suspects tries.
import ./page { Id, Page, is_inside }

spec fn is_pinned_at(page: Page, id: Int) -> Bool {
  page.elements.get(id) is some(element) and element.anchor is :fixed | :sticky(_)
}

pub spec fn is_outermost_pinned(page: Page, id: Int) -> Bool {
  id > 0 and is_pinned_at(page, id) and every outer in 1..id {
    not (is_inside(page, id, outer) and is_pinned_at(page, outer))
  }
}

// The outermost pinned element at or around this one.
pub spec fn outermost_pinned(page: Page, id: Int) -> Id? {
  claim (result is none) == every outer in 1..=id {
    not (is_inside(page, id, outer) and is_pinned_at(page, outer))
  }

  claim if result is some(outer) {
    is_inside(page, id, outer) and is_outermost_pinned(page, outer)
  }

  decreases id

  if not 0 < id < page.elements.size { return none }
  around = outermost_pinned(page, page.elements[id].parent)
  if around is none and is_pinned_at(page, id) { id } else { around }
}

pub fn find_outermost_pinned(page: Page) -> List<Id?> {
  claim result.size == page.elements.size
  claim every id, outer in result { outer == outermost_pinned(page, id) }

  var found: List<Id?> = [none]
  for id in 1..page.elements.size {
    element = page.elements[id]
    around = found[element.parent]
    found.push(if around is none and element.anchor is :fixed | :sticky(_) { id } else { around })
  }

  found
}

pub proof fn contents_share_their_outermost(page: Page, id: Int, outer: Id) {
  require is_outermost_pinned(page, outer) and is_inside(page, id, outer)
  claim outermost_pinned(page, id) == outer
  decreases id

  if id != outer {
    contents_share_their_outermost(page, page.elements[id].parent, outer)
  }
}
