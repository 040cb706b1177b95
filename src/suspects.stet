// Picks the elements that a scene is to be tried without.
import ./page { Id, Page, viewport }

// A name that no listed element has. Like any argument, it needn't be valid text.
pub data Unknown { name: List<u8> }

// Returns each suspect once, in the page's order.
pub fn choose(page: Page, names: [List<u8>]) -> List<Id> {
  named = Set.of(names)
  var chosen = List<Id>(), found = Set<List<u8>>()
  for id in viewport + 1..page.elements.size {
    name = page.elements[id].name.bytes
    if named.has(name) {
      found.add(name)
      chosen.push(id)
    }
  }

  for name in names {
    if not found.has(name) { fail Unknown { name } }
  }

  chosen
}
