// Counts each outermost fixed or sticky element, with all that's inside it, as one cover.
import ./exposure { Effect }
import ./frame { Culprit, Loss, View, lost_to, passed_to }
import ./nesting { is_relative }
import ./page { Id, Page, is_banner_at, is_inside }
import ./pinned { is_outermost_pinned, outermost_pinned }
import ./ranking { Ranking }

part proofs/merging

// Who is charged for what a culprit hides of this banner. A banner is never covered by a relative,
// so if a group would be named after one, its members keep their own names.
pub spec fn payer_of(page: Page, banner: Int, culprit: Culprit) -> Culprit {
  head = outermost_pinned(page, culprit.element) else return culprit
  if culprit.effect is :clip or is_relative(page, head, banner) { return culprit }
  Culprit { element: head, effect: :cover }
}

// The culprits whose rows a payer's row replaces. Without grouping, each row is its own.
pub spec fn members(page: Page, is_grouped: Bool, banner: Int, payer: Culprit) -> [Culprit] {
  claim every culprit: Culprit {
    paying = if is_grouped { payer_of(page, banner, culprit) } else { culprit }
    result.count(each => each == culprit) == if paying == payer { 1 } else { 0 }
  }

  if not is_grouped or payer.element >= page.elements.size { return [payer] }
  first_culprits(payer.effect, page.elements.size)
    .filter(culprit => payer_of(page, banner, culprit) == payer)
}

spec fn first_culprits(effect: Effect, count: Size) -> [Culprit] {
  claim every culprit: Culprit {
    result.count(each => each == culprit)
      == if culprit.effect == effect and culprit.element < count { 1 } else { 0 }
  }

  decreases count

  if count == 0 { return [] }
  first_culprits(effect, count - 1) + [Culprit { element: count - 1, effect }]
}

// A page's groups. Without grouping there are none, and merging changes nothing.
pub type Groups {
  pub readonly page: ProofOnly<Page>,
  pub readonly is_grouped: Bool,
  ranking: read Ranking,
  heads: List<Id?>,  // for each element, the one that its group is named after
}
  claim @ranking.fits(@page)
  claim every id, head in @heads { head == outermost_pinned(@page, id) }

pub fn Groups.new(page: Page, ranking: Ranking, is_grouped: Bool) -> Groups {
  from ranking
  proved require ranking.fits(page)
  claim result.page == page and result.is_grouped == is_grouped

  heads: List<Id?> = if is_grouped { pinned.find_outermost_pinned(page) } else { [] }
  Groups { page: proof_only(page), is_grouped, ranking, heads }
}

// Makes one loss of all that each group hides of a banner.
pub fn Groups.merge(self, edit view: View, banner: Id) {
  proved require is_banner_at(@page, banner)
  claim view.sight == (old view).sight
  claim every payer: Culprit {
    lost_to(view.losses, payer) == members(@page, @is_grouped, banner, payer)
      .sum(member => lost_to((old view).losses, member))
  } by {
    members_add_up(@page, @is_grouped, banner, payer, (old view).losses)
  }

  if not @is_grouped { return }

  // Most banners are off screen or in the clear, and shouldn't pay for a Map after every event.
  if view.losses.all(loss => @payer(loss.culprit, banner) == loss.culprit) { return }

  payers = view.losses.map(loss => @payer(loss.culprit, banner))
  prove every payer: Culprit {
    passed_to(view.losses, payers, payers.size, payer) == owed_by(@page, banner, payer, view.losses)
  } by {
    // The losses are passed on one at a time, each to its own payer.
    payers_get_what_they_owe(@page, banner, payer, view.losses, payers, payers.size)
  }

  view.reassign(payers)
}

fn Groups.payer(self, culprit: Culprit, banner: Id) -> Culprit {
  proved require is_banner_at(@page, banner)
  claim result == payer_of(@page, banner, culprit)

  if culprit.effect is :cover
      and @heads[culprit.element] is some(head)
      and not @ranking.is_relative(head, banner) {
    return Culprit { element: head, effect: :cover }
  }

  culprit
}

// The rest are checks on `payer_of` itself.

// An outermost fixed or sticky element pays for every cover inside it, unless it's a relative.
pub proof fn no_member_is_left_out(page: Page, banner: Id, head: Id, id: Id) {
  require is_outermost_pinned(page, head) and is_inside(page, id, head)
  require not is_relative(page, head, banner)
  claim payer_of(page, banner, Culprit { element: id, effect: :cover })
    == Culprit { element: head, effect: :cover }

  pinned.contents_share_their_outermost(page, id, head)  // So `payer_of` finds this head.
}

// Nothing else changes its name, and no banner comes to be covered by a relative.
pub proof fn only_members_are_renamed(page: Page, banner: Id, culprit: Culprit) {
  spec payer = payer_of(page, banner, culprit)

  require is_banner_at(page, banner) and payer != culprit

  claim culprit.effect is :cover and payer.effect is :cover
  claim is_outermost_pinned(page, payer.element) and is_inside(page, culprit.element, payer.element)
  claim not is_relative(page, payer.element, banner)
}
