# Notes

## Open questions about the spec
None.

## Rules that must always hold
1. Visible and hidden pixels always add up to the banner's area. A hidden pixel is subtracted and
   charged only once, to something that really hid it, or with `--group` to that thing's group.
2. A showing qualifies only if it stays above the threshold for the whole required time. None that
   lasted long enough is missed, cut short or counted twice.
3. A scene with a mistake in it is refused, and never gives a report.
4. A fixed element inside a banner hides it, and any banner among its parts, wherever it really lies
   over them. Those parts never cover a banner that is the fixed element, or is inside it.
5. A banner is never covered by its own parts, or by anything that it's inside, even with `--group`.
6. Of two overlapping banners, neither a part of the other, exactly one lies over the other.
7. Rising never moves an element, changes what clips it, or takes it out of an element that holds
   it.
8. Grouping only merges rows. A grouped row's pixel-ms are exactly the sum of the rows that it
   replaces, and a banner's visible pixels, its showings and its total never change.
9. A section's figures are exactly what a plain run would give if its suspects, and all inside them,
   were marked transparent. Trying one suspect never affects another's section, or the usual report.
10. Going without something never loses a banner a visible pixel or a qualifying millisecond, and
    going without all of the suspects gains at least as much as any one.
11. What's skipped for speed changes no output.

## Other rules
These are the ones that neither SPEC.md nor README.md gives.

- Events take effect at once, and those at the same time apply in the order listed. Only the page
  that the last of them leaves is ever on screen. `--events` lists the others too, but they
  interrupt no showing and add to no charge.
- A scroll isn't limited to the size of the contents, and may be negative.
- A sticky element sticks to the nearest thing that clips it, so inside a wrapper that clips, it
  scrolls away with the wrapper. If its parent clips, as the viewport does, it's never pushed off.
- The threshold is a share of the banner's current size, and is applied to exact counts. A banner
  with no area is never above it.
- A showing that's still going at `end_ms` ends there, and qualifies only if it's long enough by
  then.
- Charges are listed from the largest down. Of equal ones, the one that began first comes first, and
  then they go in the order of blame, as they always do in `--events`.
- If several showings that were too short are equally long, the first is named as the longest.
- A share reads 0.0% or 100.0% only if that's exact, and otherwise `<0.1%` or `>99.9%`.
- With `--group`, a banner's sticky part gives its name to the fixed elements inside it when they
  cover another banner, even where the sticky part itself can't cover that banner.
- `--suspects` also picks an element that's transparent, is a banner or is never on screen.
- A suspect that's inside another suspect still gets its own section, and counts as one of the two
  that `Without all of these:` needs. That section is always last, and may read `no change`.
- `--without` takes the next argument as a name, even if it starts with a dash. Of several unknown
  names, only the first is reported.
- Names are compared exactly, and may look alike. `ad` and `ad ` are different elements, and a name
  may be an invisible character that isn't a space.
- These are mistakes too: an unknown field, no banner, an element named `viewport`, a name that's
  blank or has control characters, an element that's both fixed and sticky, a move of the viewport,
  and an event that has no values or comes after `end_ms`. Only the first mistake is reported.
