# Reviews

## 2027-01-09, at 23036e2 (after `--group`)
**No bug found.**

Tried on the built program:
- 20,000 generated scenes, with mixes of all four options, against a new pixel-by-pixel model of the
  rules in README.md and NOTES.md. Every line agreed, apart from spacing, which wasn't compared. The
  23 given cases and the README's examples match too.
- Odd numbers, nulls, repeated fields, names in other scripts or that look like options, a byte
  order mark, a scene cut short, given twice or inside another, a link, its own report as input, a
  full disk, and input or output that stalls for 70 s. Each gave a report or a clear refusal.
- 3 million events, a million elements, and a header of 1,000 parts. Each took under 4 s, with or
  without `--group`.

### For the owner to decide
The first three do as README.md says, but could mislead a designer. In them, the viewport is 100 by
100, and `ad` is a banner that fills it.

1. **A page inside one fixed wrapper gets no grouping, and one useless suspect.** Put `ad`, a sticky
   `header` (with a `logo` and a `menu`) and a fixed `popup` inside a fixed `app`, with a `z` above 0
   on the header and the pop-up. `--group` still gives `logo` and `menu` a row each, and `--suspects`
   tries only `app`. Neither says why. The first follows from the open question in NOTES.md: the
   ticket as written would give a single row, `covered by app`, which is no more use. Should a
   wrapper that holds the banner be passed over, so that `header` and `popup` are the groups?
2. **A sticky or fixed header with no `z` doesn't cover what's listed after it.** List a `header`
   of 100 by 60 with `"sticky_top": 0`, and then `ad`. The report gives 100.0% visible, a qualifying
   showing and `Without header: no change`. A browser paints such a header over ordinary content,
   which leaves 40%. Should it go on top, or draw a warning?
3. **A banner with a `z` below 0 still shows over its parent.** Give `ad` a `z` of -1, inside an
   opaque wrapper of the same size that has no `z`. It's 100.0% visible, where a browser would put it
   behind the wrapper. Should it sink, as a `z` above 0 rises?
4. **Covers that lie one within another take the square of their number.** Over a square banner of
   side 2n + 2, list n covers, the i-th at (i, i) with side 2n + 2 - 2i, and no events. 1,000 take
   0.07 s, 5,000 take 1.5 s and 20,000 take 21 s. 100,000 were stopped after 400 s, though README.md
   said that 100,000 covers take a few seconds. It isn't counted as a bug, since no shop's page is
   like that. Is it enough for the README to name the shape?
