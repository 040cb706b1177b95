# Reviews

## 2027-01-09, at 23036e2 (after `--group`)
**No bug found.**

Tried on the built program:
- 20,000 generated scenes, with mixes of all four options, against a new pixel-by-pixel model of the
  rules in README.md and NOTES.md. Every line agreed, apart from spacing, which wasn't compared. The
  23 given cases and the README's examples match too.
- Odd numbers, nulls, repeated fields, names in other scripts or that look like options, a byte
  order mark, a scene cut short, given twice or inside another, a link, its own report as input, a
  full disk, and input or output that stalls for 70 s. Each gave a report or a clear refusal.
- 3 million events, a million elements, and a header of 1,000 parts. Each took under 4 s, with or
  without `--group`.

### For the owner to decide
The first three do as README.md says, but could mislead a designer. In them, the viewport is 100 by
100, and `ad` is a banner that fills it.

1. **A page inside one fixed wrapper gets no grouping, and one useless suspect.** Put `ad`, a sticky
   `header` (with a `logo` and a `menu`) and a fixed `popup` inside a fixed `app`, with a `z` above 0
   on the header and the pop-up. `--group` still gives `logo` and `menu` a row each, and `--suspects`
   tries only `app`. Neither says why. The first follows from the open question in NOTES.md: the
   ticket as written would give a single row, `covered by app`, which is no more use. Should a
   wrapper that holds the banner be passed over, so that `header` and `popup` are the groups?
2. **A sticky or fixed header with no `z` doesn't cover what's listed after it.** List a `header`
   of 100 by 60 with `"sticky_top": 0`, and then `ad`. The report gives 100.0% visible, a qualifying
   showing and `Without header: no change`. A browser paints such a header over ordinary content,
   which leaves 40%. Should it go on top, or draw a warning?
3. **A banner with a `z` below 0 still shows over its parent.** Give `ad` a `z` of -1, inside an
   opaque wrapper of the same size that has no `z`. It's 100.0% visible, where a browser would put it
   behind the wrapper. Should it sink, as a `z` above 0 rises?
4. **Covers that lie one within another take the square of their number.** Over a square banner of
   side 2n + 2, list n covers, the i-th at (i, i) with side 2n + 2 - 2i, and no events. 1,000 take
   0.07 s, 5,000 take 1.5 s and 20,000 take 21 s. 100,000 were stopped after 400 s, though README.md
   said that 100,000 covers take a few seconds. It isn't counted as a bug, since no shop's page is
   like that. Is it enough for the README to name the shape?

## 2027-01-09, at 627fb66 (a second look at the same code)
**No bug found.**

Tried where the review above didn't:
- The release, built as README.md says, against another new model, byte for byte and so with
  spacing. 3,000 scenes of 30 to 150 elements, with sizes near a billion, times in the hundreds of
  billions, extreme `z`s, and wide or combining characters in names, all agreed. Each had `--events`
  and `--suspects`, and half had `--group`. 20,000 equal charges keep their order too.
- A terminal, named and non-blocking pipes, closed streams, a limit on file size, signals, a scene
  replaced during its replay, and a report appended to its own scene. No cut report exited with 0.
- Thresholds with exponents or many places, other encodings, JSON nested a million deep, events with
  their fields in any order, and odd forms of the options. Each gave a report or a refusal.
- The speed of what a real page does: a long feed, a reflow, falling snow and a round pop-up.

### For the owner to decide
All of these do as README.md says. In 1 and 4, the viewport is 100 by 100, and `ad` is a banner that
fills it.

1. **Two banners can each be hidden by the other.** Inside `ad`, list a fixed banner `offer` and then
   a plain `art`, both 100 by 100 with no `z`. `ad` is 100% `covered by offer`, and `offer` is 100%
   `covered by art`, which is part of `ad`. So neither ever shows, though one must be on screen. A
   `z` of 1 on `offer` makes it show. Should a fixed element that covers its banner also be on top
   of that banner's parts?
2. **`--suspects` takes minutes on a feed with sticky titles.** Take a sticky header and 200 sections,
   each with a sticky title, a banner and 22 tiles, and 20,000 scrolls. A plain run takes 1 s, and
   `--suspects` takes 235 s, since each title is a suspect. Its ticket allows a replay for each, but
   here a title is only ever near its own banner. Should it be faster?
3. **A reflow takes the square of the page's size.** To narrow a window, a designer has to move and
   resize each tile. Doing that to 5,000 tiles, 200 of them banners, at each of 120 moments takes
   49 s, though reading it takes 0.2 s and 120 measurements take 0.01 s. Without `--events`, only the
   last page of each moment counts. May the others go unmeasured?
4. **README.md's way to hide a sticky element leaves its contents.** Give a sticky `header` a `z` of 1
   and a `menu`, both 100 by 60, and resize the header to 0. `ad` is still 60% covered, and `--group`
   says `covered by header`. README.md advises `clips` only for a pop-up. Should it here too?

Too small to count: after a byte order mark, a syntax error on line 1 is placed one column too far
right. A name with a right-to-left mark (U+200F) is refused as having control characters. A suspect
named `all of these` gets the same heading as the last section. `--help` to a full disk exits with 101.
