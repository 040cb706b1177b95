# Notes

## Open questions about the spec
- **Is exactly the threshold enough?** SPEC.md says "above", so it isn't: half of a banner doesn't
  pass a 50% rule. Advertising standards usually say "at least".
- **Who is charged for a pixel that several things hide?** Only one of them: the viewport if the
  pixel is off screen, or else the outermost element that clips it, or else the topmost one over it.
  So a header isn't charged for what a pop-up above it hides too.
- **Does a cover that comes and goes within one millisecond interrupt a showing?** No. Of several
  events at the same time, only the page that the last one leaves is ever on screen.
- **Can a pop-up hide the banner that it's inside?** No, even if it's `fixed` and fills the screen:
  the banner reads 100% visible. The alternative is that a fixed child isn't part of its banner.
- **Can a pop-up's `z` lift it out of its parent?** No. A fixed pop-up with `z` 9999, in a wrapper
  that's listed before a banner, is under that banner and is charged nothing. In a browser it would
  be on top, unless the wrapper had a z-index of its own.
- **Is a header charged for what its children hide?** No. If a menu fills the header, the report
  names only the menu. The alternative is to add charges up by the outermost element.
- **Does a sticky header stick to the screen from inside a wrapper that clips?** No, it sticks to
  the wrapper, and scrolls away with it. The alternative is the nearest element that ever scrolls.
- **May two names look alike?** Yes. `ad` and `ad ` are different elements, and a name may be an
  invisible character that isn't a space, so the report can have rows that look the same or unnamed.

## Rules that must always hold
1. A pixel hidden by several things is subtracted only once.
2. Visible and hidden pixels always add up to the banner's area.
3. A hidden pixel is charged to something that really hid it.
4. A showing qualifies only if it stays above the threshold for the whole required time.
5. No showing that lasted long enough is missed, cut short or counted twice.
6. A scene with a mistake in it is refused, and never gives a report.

## Other rules
- Events take effect at once, with no animation. Those at the same time apply in the order listed.
- `--events` lists a state that lasts no time, but it adds nothing to the showings or the charges.
- A showing that's still going at `end_ms` ends there, and qualifies only if it's long enough by then.
- The threshold is a share of the banner's current size. A banner with no area is never above it.
- A scroll isn't limited to the size of the contents, and may be negative.
- A cover is charged by its own name, so a header's logo is charged apart from the header.
- A banner covers other banners as any element does, unless it's transparent or inside them.
- A fixed element keeps its parent's place in the stacking order.
- A sticky element whose parent clips, as the viewport does, is never pushed off.
- Banners are reported in the order listed, and charges from the largest down. Of equal charges,
  the one that began first is listed first, and then they go in the order of blame.
- `--events` lists what hid a banner in the order of blame.
- If several showings that were too short are equally long, the first is named as the longest.
- A share is rounded to one place, and a half goes up, but it reads 0.0% or 100.0% only if that's
  exact. The rule is applied to exact counts.
- These are mistakes too: an unknown field, no banner, an element named `viewport`, a name that's
  blank or has control characters, an element that's both fixed and sticky, a move of the viewport,
  and an event that has no values or comes after `end_ms`. Only the first mistake is reported.
