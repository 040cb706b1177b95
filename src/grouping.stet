// Counts each outermost fixed or sticky element, with all that's inside it, as one cover.
import ./frame { Culprit }
import ./page { Id, Page }
import ./stacking { Stacking }
import ./suspects

pub type Groups {
  stacking: read Stacking,
  heads: List<Id?>,  // for each element, the one that its group is named after
}

pub fn Groups.new(page: Page, stacking: Stacking) -> Groups {
  from stacking

  Groups { stacking, heads: suspects.find_outermost_pinned(page) }
}

// Who is charged for what a culprit hides of this banner.
pub fn Groups.payer(self, culprit: Culprit, banner: Id) -> Culprit {
  // A banner is never covered by itself, its own parts or what it's inside. So if a group is named
  // after one of those, its members keep their own names.
  if culprit.effect is :cover
      and @heads[culprit.element] is some(head)
      and @stacking.is_over(head, banner) {
    return Culprit { element: head, effect: :cover }
  }

  culprit
}
