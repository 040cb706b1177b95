// Adds up a banner's area over time, in pixel-milliseconds, and charges what was hidden.
import ./frame { Culprit, View, lost_to }
import ./showing { Ms }

pub data Charge {
  pixel_ms: i128 = 0,
  ms: Int = 0,    // how long it hid anything
  peak: Int = 0,  // the most pixels that it hid at once
}

pub type Ledger {
  pub readonly total: i128,
  pub readonly visible: i128,
  pub readonly charges: Map<Culprit, Charge>,
}
  // Whatever wasn't visible is charged, and only once.
  claim @visible + @charges.values().sum(charge => charge.pixel_ms) == @total
  // Nobody is listed who hid nothing.
  claim every _, charge in @charges { charge.pixel_ms > 0 }

pub spec fn charge_of(charges: Map<Culprit, Charge>, culprit: Culprit) -> Charge {
  charges.get(culprit) else Charge {}
}

// Whether a charge grew as it should when its culprit hid so many pixels for so long.
pub spec fn Charge.follows(self, before: Charge, pixels: Int, ms: Int) -> Bool {
  if pixels == 0 or ms == 0 { return self == before }
  @pixel_ms == before.pixel_ms + pixels * ms
    and @ms == before.ms + ms
    and @peak == max(before.peak, pixels)
}

pub fn Ledger.new() -> Ledger {
  claim result.total == 0 and result.visible == 0 and result.charges.is_empty()

  Ledger { total: 0, visible: 0, charges: Map() }
}

// Records that the banner looked like this for a time.
pub fn Ledger.add(edit self, view: View, ms: Ms) {
  claim @total == old @total + view.sight.area * ms
  claim @visible == old @visible + view.sight.visible * ms

  // Nobody is charged for another's pixels.
  claim every culprit: Culprit {
    charge_of(@charges, culprit)
      .follows(charge_of(old @charges, culprit), lost_to(view.losses, culprit), ms)
  }

  if ms == 0 { return }  // Nobody saw it, so it mustn't set a peak.

  @total += i128(view.sight.area) * ms
  @visible += i128(view.sight.visible) * ms
  for at, loss in view.losses {
    invariant @charges.values().sum(charge => charge.pixel_ms)
      == (old @charges).values().sum(charge => charge.pixel_ms)
        + view.losses[..at].sum(each => each.pixels) * ms
    invariant every culprit: Culprit {
      charge_of(@charges, culprit)
        .follows(charge_of(old @charges, culprit), lost_to(view.losses[..at], culprit), ms)
    }

    invariant every _, charge in @charges { charge.pixel_ms > 0 }

    prove lost_to(view.losses[..at], loss.culprit) == 0
    edit charge = @charges.get_or_insert(loss.culprit, Charge {})
    charge.pixel_ms += i128(loss.pixels) * ms
    charge.ms += ms
    charge.peak = max(charge.peak, loss.pixels)
  }
}
