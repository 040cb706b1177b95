// The order in which a page's elements are painted. A parent is painted first, and then its
// children by their z, each with all that's inside it. A tie goes by the order of the page.
import ./page { Id, Page, viewport }

pub type Stacking {
  pub readonly topmost_first: List<Id>,
  ranks: List<Int>,   // how many elements are painted before each one
  counts: List<Int>,  // how many elements each is made of, itself included
}

pub fn Stacking.new(page: Page) -> Stacking {
  elements = page.elements
  var counts = List.filled(elements.size, 1)
  for id in reverse 1..elements.size { counts[elements[id].parent] += counts[id] }

  // Each child is first ranked within its parent, after the parent itself and the lower siblings.
  ids = List.filled_by(elements.size, id => Id(id))
  var ranks = List.filled(elements.size, 0), painted = List.filled(elements.size, 1)
  for id in ids.sorted_by(id => elements[id].z) {
    if id == viewport { continue }
    ranks[id] = painted[elements[id].parent]
    painted[elements[id].parent] += counts[id]
  }

  for id in 1..elements.size { ranks[id] += ranks[elements[id].parent] }

  Stacking { topmost_first: ids.sorted_by(id => -ranks[id]), ranks, counts }
}

// Whether `upper` is painted after `lower` and all that's inside it. So an element's own contents
// aren't over it: they're part of it.
pub fn Stacking.is_over(self, upper: Id, lower: Id) -> Bool {
  @ranks[upper] >= @ranks[lower] + @counts[lower]
}
