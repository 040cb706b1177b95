// Picks the elements that a scene is to be tried without.
import ./page { Change, Id, Page, is_inside, viewport }
import ./pinned { find_outermost_pinned, is_outermost_pinned }

// A name that no listed element has.
pub data Unknown { name: Text }

pub spec fn is_suspect(page: Page, names: [Text], adds_pinned: Bool, id: Int) -> Bool {
  if not 0 < id < page.elements.size { return false }
  (any name in names { name == page.elements[id].name })
    or (adds_pinned and is_outermost_pinned(page, id))
}

// Returns each suspect once, in the page's order. `adds_pinned` adds every fixed or sticky element
// that isn't inside another.
pub fn choose(page: Page, names: [Text], adds_pinned: Bool) -> List<Id> {
  claim succeeds == every name in names {
    any id in 1..page.elements.size { name == page.elements[id].name }
  }

  claim if succeeds {
    result.map(id => Int(id))
      == range_list(1, page.elements.size).filter(id => is_suspect(page, names, adds_pinned, id))
  }

  if names.is_empty() and not adds_pinned { return [] }  // A plain run doesn't pay for the search.

  named = Set.of(names)
  outermost = find_outermost_pinned(page)
  var chosen = List<Id>(), found = Set<Text>()
  for id in 1..page.elements.size {
    invariant every name in names {
      found.has(name) == any done in 1..id { name == page.elements[done].name }
    }

    invariant chosen.map(each => Int(each))
      == range_list(1, id).filter(done => is_suspect(page, names, adds_pinned, done))

    element = page.elements[id]
    is_named = named.has(element.name)
    if is_named { found.add(element.name) }
    if is_named or (adds_pinned and outermost[id] == id) { chosen.push(id) }
  }

  for name in names {
    if not found.has(name) { fail Unknown { name } }
  }

  chosen
}

pub type Lineup {
  pub readonly suspects: ProofOnly<List<Id>>,
  // For each element, the suspects that it is or is inside. Most share their parent's Set.
  pub readonly around: List<Frozen<Set<Id>>>,
}

pub spec fn Lineup.fits(self, page: Page) -> Bool {
  @around.size == page.elements.size and every id, around in @around {
    every suspect: Id {
      around.has(suspect) == (@suspects.has(suspect) and is_inside(page, id, suspect))
    }
  }
}

pub fn Lineup.new(page: Page, suspects: [Id]) -> Lineup {
  claim result.suspects == suspects and result.fits(page)

  chosen = Set.of(suspects)
  var around = List<Frozen<Set<Id>>>()
  for id, element in page.elements {
    invariant around.size == id and every done, set in around {
      every suspect: Id {
        set.has(suspect) == (suspects.has(suspect) and is_inside(page, done, suspect))
      }
    }

    var outer = if id == viewport { Frozen.of(Set<Id>()) } else { around[element.parent] }
    if chosen.has(id) { _ = outer.edit_value(set => set.add(id)) }
    around.push(outer)
  }

  Lineup { suspects: proof_only(suspects), around }
}

pub proof fn Lineup.survives(self, page: Page, id: Id, change: Change) {
  require @fits(page)
  claim @fits(page.after(id, change))
}
