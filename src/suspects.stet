// Picks the elements that a scene is to be tried without.
import ./page { Id, Page }

// A name that no listed element has. Like any argument, it needn't be valid text.
pub data Unknown { name: List<u8> }

// Returns each suspect once, in the page's order. `adds_pinned` adds every fixed or sticky element
// that isn't inside another.
pub fn choose(page: Page, names: [List<u8>], adds_pinned: Bool) -> List<Id> {
  named = Set.of(names)
  var chosen = List<Id>(), found = Set<List<u8>>()

  // whether each is fixed or sticky, or is inside one that is
  var is_in_pinned: List<Bool> = [false]
  for id in 1..page.elements.size {
    element = page.elements[id]
    is_named = named.has(element.name.bytes)
    if is_named { found.add(element.name.bytes) }

    is_pinned = element.anchor is :fixed | :sticky(_)
    is_outermost = is_pinned and not is_in_pinned[element.parent]
    is_in_pinned.push(is_pinned or is_in_pinned[element.parent])
    if is_named or (adds_pinned and is_outermost) { chosen.push(id) }
  }

  for name in names {
    if not found.has(name) { fail Unknown { name } }
  }

  chosen
}
