# Notes

## Open questions about the spec
None.

## Rules that must always hold
1. A pixel hidden by several things is subtracted only once.
2. Visible and hidden pixels always add up to the banner's area.
3. A hidden pixel is charged once, to something that really hid it. With `--group` that may be a
   group, which goes by its outermost element's name even if that element is transparent.
4. A showing qualifies only if it stays above the threshold for the whole required time.
5. No showing that lasted long enough is missed, cut short or counted twice.
6. A scene with a mistake in it is refused, and never gives a report.
7. A fixed element inside a banner hides it, and any banner among its parts, wherever it really lies
   over them. Those parts never cover a banner that is the fixed element, or is inside it.
8. A banner is never covered by its other contents, or by anything that it's inside, even with
   `--group`.
9. Rising never moves an element, changes what clips it, or takes it out of an element that holds
   it.
10. A section's figures are exactly what a plain run would give if its suspects, and all inside
    them, were marked transparent. Trying one suspect never affects another's section, or the usual
    report.
11. Going without something never loses a banner a visible pixel or a qualifying millisecond, and
    going without all of the suspects gains at least as much as any one.
12. Grouping never changes a banner's visible pixels, its showings or its total.
13. A grouped row's pixel-ms are exactly the sum of the rows that it replaces.
14. Of two overlapping banners, neither a part of the other, exactly one lies over the other.
15. What's skipped for speed changes no output.

## Other rules
- Exactly the threshold isn't enough: half of a banner doesn't pass a 50% rule.
- A hidden pixel is charged as off screen, or else to the outermost element that clips it, or else
  to the topmost cover. So a header isn't charged for what a pop-up above it hides too.
- A cover that comes and goes within one millisecond interrupts nothing. Of several events at the
  same time, only the page that the last one leaves is ever on screen.
- A fixed element at any depth inside a banner, with all that's inside it, isn't part of that
  banner. It covers the banner whatever its `z`, and even where the banner's other contents are on
  top of it.
- A fixed or sticky element with no `z` is stacked as though its `z` were between 0 and 1.
- An element whose `z` is above 0, or counts as that, is stacked, with its contents, as a child of
  the nearest element around it that holds it. Any other stays with its parent, even if it's fixed.
- The viewport holds its contents, and so does an element that gives any `z`, or is fixed or sticky.
  Any other banner holds all but a fixed element. The rest are plain wrappers, even if they clip.
- A sticky element sticks to the nearest thing that clips it, as in a browser. So inside a wrapper
  that clips, it scrolls away with the wrapper.
- Names are compared exactly, and may look alike. `ad` and `ad ` are different elements, and a name
  may be an invisible character that isn't a space.
- Events take effect at once, with no animation. Those at the same time apply in the order listed.
- `--events` lists a state that lasts no time, but it adds nothing to the showings or the charges.
- A showing that's still going at `end_ms` ends there, and qualifies only if it's long enough by
  then.
- The threshold is a share of the banner's current size. A banner with no area is never above it.
- A scroll isn't limited to the size of the contents, and may be negative.
- Without `--group`, a cover is charged by its own name, and so are a header's children. If a menu
  fills the header, the report names only the menu.
- With `--group`, a header's parts keep their own names for a banner that's inside that header. So
  do the contents of a fixed or sticky element that is the banner itself, or is a sticky part of it.
- With `--group`, a banner's sticky part still gives its name to the fixed elements inside it, when
  they cover another banner. That's so even where the sticky part itself can't cover that banner.
- A banner rises, and covers other banners, as any element does.
- A sticky element whose parent clips, as the viewport does, is never pushed off.
- Banners are reported in the order listed, and charges from the largest down. Of equal charges,
  the one that began first is listed first, and then they go in the order of blame.
- `--events` lists what hid a banner in the order of blame.
- If several showings that were too short are equally long, the first is named as the longest.
- A share is rounded to one place, and a half goes up, but it reads 0.0% or 100.0% only if that's
  exact. The rule is applied to exact counts.
- These are mistakes too: an unknown field, no banner, an element named `viewport`, a name that's
  blank or has control characters, an element that's both fixed and sticky, a move of the viewport,
  and an event that has no values or comes after `end_ms`. Only the first mistake is reported.
- A suspect that's inside another suspect still gets its own section, and counts as one of the two
  that `Without all of these:` needs. That section is always last, and may read `no change`.
- `--suspects` also picks an element that's transparent, is a banner or is never on screen.
- `--without` takes the next argument as a name, even if it starts with a dash.
- Of several unknown names, only the first on the command line is reported.
