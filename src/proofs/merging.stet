// Why passing each loss to its payer gives a group just what its members hid.
part of grouping

spec fn owed_by(page: Page, banner: Int, payer: Culprit, losses: [Loss]) -> Int {
  losses.sum(loss => if payer_of(page, banner, loss.culprit) == payer { loss.pixels } else { 0 })
}

proof fn payers_get_what_they_owe(
  page: Page,
  banner: Int,
  payer: Culprit,
  losses: [Loss],
  payers: [Culprit],
  count: Int,
) {
  require 0 <= count <= payers.size == losses.size
  require every at, loss in losses { payers[at] == payer_of(page, banner, loss.culprit) }
  claim passed_to(losses, payers, count, payer) == owed_by(page, banner, payer, losses[..count])
  decreases count

  if count > 0 {
    payers_get_what_they_owe(page, banner, payer, losses, payers, count - 1)
  }
}

proof fn members_add_up(page: Page, is_grouped: Bool, banner: Int, payer: Culprit, losses: [Loss]) {
  claim members(page, is_grouped, banner, payer).sum(member => lost_to(losses, member))
    == if is_grouped { owed_by(page, banner, payer, losses) } else { lost_to(losses, payer) }
  decreases losses.size

  if losses.last() is some(last) {
    members_add_up(page, is_grouped, banner, payer, losses[..losses.size - 1])
    one_more_loss(members(page, is_grouped, banner, payer), losses[..losses.size - 1], last)
  }
}

proof fn one_more_loss(culprits: [Culprit], losses: [Loss], last: Loss) {
  claim culprits.sum(each => lost_to(losses + [last], each))
    == culprits.sum(each => lost_to(losses, each))
      + last.pixels * culprits.count(each => each == last.culprit)
}
