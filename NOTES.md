# Notes

## Open questions about the spec
- **Is exactly the threshold enough?** SPEC.md says "above", so it isn't: half of a banner doesn't
  pass a 50% rule. Advertising standards usually say "at least".
- **Who is charged for a pixel that several things hide?** Only one of them: the viewport if the
  pixel is off screen, or else the outermost box that clips it, or else the topmost box over it.
- **Does a cover that comes and goes within one millisecond interrupt a showing?** No. Of several
  events at the same time, only the page that the last one leaves is ever on screen.

## Rules that must always hold
1. A pixel hidden by several things is subtracted only once.
2. Visible and hidden pixels always add up to the banner's area.
3. A hidden pixel is charged to something that really hid it.
4. A showing qualifies only if it stays above the threshold for the whole required time.
5. No showing that lasted long enough is missed, cut short or counted twice.
6. A scene with a mistake in it is refused, and never gives a report.
