// Picks the elements that a scene is to be tried without.
import ./page { Id, Page }
import ./stacking { is_inside }

// A name that no listed element has.
pub data Unknown { name: Text }

pub spec fn is_pinned_at(page: Page, id: Int) -> Bool {
  page.elements.get(id) is some(element) and element.anchor is :fixed | :sticky(_)
}

pub spec fn is_suspect(page: Page, names: [Text], adds_pinned: Bool, id: Int) -> Bool {
  if not 0 < id < page.elements.size { return false }
  (any name in names { name == page.elements[id].name })
    or (adds_pinned and is_pinned_at(page, id) and every outer in 1..id {
      not (is_inside(page, id, outer) and is_pinned_at(page, outer))
    })
}

// Returns each suspect once, in the page's order. `adds_pinned` adds every fixed or sticky element
// that isn't inside another.
pub fn choose(page: Page, names: [Text], adds_pinned: Bool) -> List<Id> {
  claim succeeds == every name in names {
    any id in 1..page.elements.size { name == page.elements[id].name }
  }

  claim if succeeds {
    result.map(id => Int(id))
      == range_list(1, page.elements.size).filter(id => is_suspect(page, names, adds_pinned, id))
  }

  if names.is_empty() and not adds_pinned { return [] }  // A plain run doesn't pay for the search.

  named = Set.of(names)
  var chosen = List<Id>(), found = Set<Text>()

  // For each element so far, whether it's fixed or sticky, or is inside one that is.
  var is_in_pinned: List<Bool> = [false]
  for id in 1..page.elements.size {
    invariant is_in_pinned.size == id
    invariant every done in 0..id {
      is_in_pinned[done]
        == any outer in 1..=done { is_inside(page, done, outer) and is_pinned_at(page, outer) }
    }

    invariant every name in names {
      found.has(name) == any done in 1..id { name == page.elements[done].name }
    }

    invariant chosen.map(each => Int(each))
      == range_list(1, id).filter(done => is_suspect(page, names, adds_pinned, done))

    element = page.elements[id]
    is_named = named.has(element.name)
    if is_named { found.add(element.name) }

    is_pinned = element.anchor is :fixed | :sticky(_)
    is_outermost = is_pinned and not is_in_pinned[element.parent]
    is_in_pinned.push(is_pinned or is_in_pinned[element.parent])
    if is_named or (adds_pinned and is_outermost) { chosen.push(id) }
  }

  for name in names {
    if not found.has(name) { fail Unknown { name } }
  }

  chosen
}
