# How Long a Banner Showed

`bannertime` tells a web shop's designers how long each promotion could really be seen, and what hid
it. You describe a page as rectangles, and a visit to it as timed scrolls, moves and resizes. That
description is called a scene. The command replays it and reports on each banner.

## A first scene
In [examples/sale.json](examples/sale.json), a banner lies just below a sticky header. The visitor
scrolls down after a second and a half, and back up two seconds later. The rule says that a showing
only counts if more than half of the banner is visible for a whole second.

    {
      "viewport": {"width": 1000, "height": 600},
      "rule": {"above_percent": 50, "for_ms": 1000},
      "elements": [
        {"name": "header", "width": 1000, "height": 100, "sticky_top": 0},
        {"name": "sale", "y": 100, "width": 1000, "height": 200, "banner": true}
      ],
      "events": [
        {"at_ms": 1500, "do": "scroll", "y": 150},
        {"at_ms": 3500, "do": "scroll", "y": 0}
      ],
      "end_ms": 4000
    }

From the top of this project, build the command and give it the scene:

    stet release -o out/bannertime
    out/bannertime examples/sale.json

It prints this report:

    Replayed 2 events over 4,000 ms.
    A showing qualifies if it stays above 50% visible for 1,000 ms.

    sale: 1 qualifying showing, 1,500 ms in all
      0 to 1,500 ms (1,500 ms)
      1 showing was too short: 3,500 to 4,000 ms (500 ms)
                          share     pixel-ms       for     at most
      visible             62.5%  500,000,000
      covered by header   25.0%  200,000,000  2,000 ms  100,000 px
      off screen          12.5%  100,000,000  2,000 ms   50,000 px
      total              100.0%  800,000,000

## Reading the report
Banners are reported in the order that the scene lists them. A showing is an unbroken time for which
enough of the banner was visible. Here the first one qualifies, and the second is too short.

The table says where the banner's area went, in pixel-ms. A pixel-ms is one pixel for one
millisecond. `for` is how long something hid any of the banner, and `at most` is the most pixels
that it hid at once. Shares are rounded to a tenth of a percent, and a half goes up.

A hidden pixel is charged only once: as off screen, or else to the outermost element that clips it,
or else to the topmost one that covers it. That is the order of blame.

[examples/shop.json](examples/shop.json) is a fuller scene, with a pop-up and a carousel, and
[examples/shop.txt](examples/shop.txt) is its report.

## Writing a scene
A scene is a JSON object. Pixels and milliseconds are whole numbers, up to a billion and a trillion.

| Field | Holds |
|-|-|
| `viewport` | its `width` and `height` |
| `rule` | `above_percent`, from 0 to 99.99, and `for_ms`. A showing qualifies if **more than** that share of the banner is visible, without a break, for at least that long |
| `elements` | the rectangles, each listed after its parent |
| `events` | the changes, in order of time. It may be left out |
| `end_ms` | when the replay stops. It starts at 0 |

An element needs a unique `name`, a `width` and a `height`. The rest may be left out.

| Field | Meaning |
|-|-|
| `banner` | `true` to measure it. Its contents are part of it and don't hide it, apart from [fixed ones](#what-covers-a-banner) |
| `parent` | the name of the element that it's inside, or else `viewport` |
| `x`, `y` | its top left corner, from its parent's. Both are 0 by default |
| `z` | its place in the stacking order. A higher one is on top, and one above 0 [rises out of plain wrappers](#what-covers-a-banner). Giving 0 isn't the same as leaving it out |
| `clips` | `true` to cut off whatever of its contents is outside it. Only such an element can scroll |
| `transparent` | `true` if it hides nothing under it, as with a wrapper. Its children still can |
| `fixed` | `true` to place it from the viewport's corner. No scroll moves it, and only the viewport clips it |
| `sticky_top` | it scrolls until it's this far below the top of what clips it, and stays there until its parent's bottom edge pushes it off |

An event has `at_ms`, `do`, and an `element`, which is `viewport` by default. Its values are where
things end up, and not distances. One that's left out stays as it was.

| `do` | Values | Meaning |
|-|-|-|
| `scroll` | `x`, `y` | how far the element's contents are scrolled |
| `move` | `x`, `y` | its new position |
| `resize` | `width`, `height` | its new size |

To open or close a pop-up, move it on or off screen, or resize it from or to 0. Give it `clips` if
its children should shrink away with it. Make only the pop-up itself `fixed`, since a fixed child
stays put when its parent moves or shrinks.

To hide a sticky element, give it `clips` and resize it to 0, or else resize each of its parts too.
Without `clips`, a header's menu goes on covering after the header has shrunk, and a fixed child
does even with it. If a sticky element is moved up, it just sticks again.

## Running it
The command reads the scene from the file that you name, or else from standard input. These options
can be used together:

| Option | What it does |
|-|-|
| `--events` | It first lists what was visible after every event. |
| `--without NAME`, `--suspects` | They add [what the banners would gain](#finding-what-to-fix) without an element. |
| `--group` | It charges [a header and its parts as one cover](#charging-a-header-as-one-cover). |

It exits with 0 after a report, whether or not anything qualified, with 1 for a mistake in the
scene, with 2 for a wrong option, an unknown suspect or a file that can't be read, and with 3 if the
report couldn't be written. If its reader stops early, as `head` does, it exits with 141.

## Finding what to fix
The largest charge isn't always worth removing, since another cover may be under it. To see what
the banners would really gain without an element, make it a suspect:
- `--without NAME` names one, and may be given any number of times.
- `--suspects` adds every fixed or sticky element that isn't inside another fixed or sticky one.

The same events are then replayed as though the suspect, and everything inside it, were
`transparent`. That includes contents that are fixed or have risen. Nothing moves, and they still
clip, scroll and hold their contents. A banner may be a suspect, or inside one, and is still
measured.

The usual report comes first, and `--events` lists only the real replay. Then each suspect is tried
alone, once however often it's named, and if there are several, they're all tried together. So
`out/bannertime --suspects --without carousel examples/shop.json` ends with:

    Without newsletter: 0 banners rescued, 2,600 ms gained
      winter-sale: 63.8% visible (was 45.0%), 4,600 ms qualifying (was 2,000 ms)
        0 to 4,600 ms (4,600 ms)

    Without header: 0 banners rescued, 0 ms gained
      winter-sale: 51.7% visible (was 45.0%), 2,000 ms qualifying (was 2,000 ms)

    Without carousel: no change

    Without all of these: 0 banners rescued, 2,600 ms gained
      winter-sale: 76.7% visible (was 45.0%), 4,600 ms qualifying (was 2,000 ms)
        0 to 4,600 ms (4,600 ms)

- A banner is listed if its visible pixel-ms changed at all, even where the share reads the same.
  The carousel changes nothing, since it only clips `boots`, and still does.
- "Qualifying" is the total length of its qualifying showings. It's "rescued" if it had none and
  now has one. Under it is each one that the real replay lacks with that same start and end.
- Suspects are ranked by most banners rescued, then most time gained, then most visible pixel-ms
  gained, and then their order in `elements`.
- Two covers of the same pixels may gain nothing apart and much together, so read the last section.

If `--suspects` finds none and none was named, the report ends with `No suspects.` An unknown name,
or `viewport`, is refused, though a mistake in the scene is reported first.

## Charging a header as one cover
Each cover gets its own row, so a header's cost may be spread over a logo, a search box and a menu.
With `--group`, every fixed or sticky element that isn't inside another counts, together with all
that's inside it, as one cover under its own name. `out/bannertime --group examples/header.json`
gives the header one row in place of four:

                        share     pixel-ms       for     at most
    visible             60.8%  365,000,000
    covered by header   24.2%  145,000,000  1,500 ms  120,000 px
    covered by chat     15.0%   90,000,000  1,500 ms   60,000 px
    total              100.0%  600,000,000

- "Inside" goes by real parents, at any depth. It includes contents that are fixed or sticky
  themselves, or that hang outside it. Its name is used even if it's transparent.
- `for` is the time during which any of its parts was charged, with no millisecond counted twice.
  `at most` is the most pixels that they were charged together at one moment.
- Rows are ordered by the grouped figures. In the order of blame, a group stands where its topmost
  charged part does. `--events` groups its covers in the same way.
- Any other cover keeps its own name, and what's off screen or clipped is charged as usual.
- A banner is still never covered by itself, its own parts or what it's inside. Where a group would
  be named after one of those, its covers keep their own names. So if a header's menu hides a banner
  that's in the same header, that banner's row says `covered by menu`.

`--group` adds no suspects, and changes no `Without` section.

**A page that's all inside one fixed wrapper gets no groups,** and `--suspects` tries only the
wrapper. Leave `fixed` off the wrapper, or leave the wrapper out. If the viewport never scrolls, the
page is laid out the same, and a wrapper with `clips` can still be scrolled. Or keep the wrapper,
and name the header and each pop-up with `--without`.

## What covers a banner
Children are over their parent. Among siblings the higher `z` is on top, with its contents, and in a
tie the one that's later in `elements` is. A banner is covered by what's on top of it, apart from
its own parts.

**A missing `z` counts as 0, unless the element is fixed or sticky.** Then it's between 0 and 1:
over a `z` of 0 or less, under one of 1 or more, and rising like any `z` above 0. So a header needs
no `z` to cover what scrolls under it.

**A fixed element isn't part of a banner.** At any depth inside one, it and all that's inside it
cover the banner wherever they overlap it, whatever its `z`, and even where the banner's other
contents are on top of it. Like any cover, each is charged by its own name or its group's, hides
nothing if it's transparent, and hides only where it isn't clipped. The banner's other contents are
part of it.

In the same way, it covers any banner among that banner's parts, and those parts never cover a
banner that is the fixed element or is inside it. So a dialog in an ad covers the ad's price tag,
and the ad's artwork doesn't cover an offer in the dialog. This holds at any depth, and only decides
what counts as a cover. Among a banner's covers, the topmost in the stacking order is still charged.

**A `z` above 0 rises out of plain wrappers.** The element is stacked, with its contents, as though
it were a child of the nearest element around it that holds it. These hold their contents:
- the viewport
- an element that gives a `z`, even 0 or less
- an element that's fixed or sticky
- a banner, except that a fixed element can rise out of a banner that's none of the above

Any other element is a plain wrapper, even if it clips. A banner rises like any other element. An
element that gives a `z` of 0 or less stays with its parent, even if it's fixed or sticky. Rising
changes only what's on top, and so who is charged. The element is still placed, scrolled, clipped
and stuck by its real parents.

**A `z` below 0 doesn't sink under its parent,** as it can in a browser. It only goes under its
siblings. To put an element behind another, make them siblings.

## What's proved and what's tested
The counting is proved, for every replay that finishes. Reading the scene and printing the report
are mostly only tested. The proofs hold the program to the definitions in
[src/pixels.stet](src/pixels.stet), [src/totals.stet](src/totals.stet) and those that they use.
These are the rules above, which aren't always a browser's.

### Proved
- **The pixels are counted exactly.** Each banner's visible area, in every millisecond, is what
  looking at each of its pixels would give. Visible and hidden pixels add up to its area, so none is
  subtracted twice, and nothing off screen counts as visible.
- **The charges are exact.** A clip or a cover is charged for just the pixels that it was first to
  blame for, and its `for` and `at most` are right. Nothing is charged unless it, or a member of its
  group, really hid a pixel.
- **The showings are right.** A qualifying showing is above the threshold throughout, and lasts the
  required time. Every such stretch is found, whole and only once, and their time is added up
  exactly. The one that's picked as the longest of the short ones is the longest.
- **A banner and its parts go together.** A banner is never covered by its own parts or by what it's
  inside. A fixed element inside it hides it, and the banners among its parts, wherever that element
  is opaque and unclipped, and those parts never cover that element. Of two banners, neither a part
  of the other, exactly one lies over the other, with all its parts.
- **Rising only changes what's on top.** No `z` moves an element or changes what clips it, and
  nothing rises out of what holds it. A fixed or sticky element that's only inside plain wrappers,
  with no `z` or one above 0, lies over every banner that isn't fixed, sticky, given a `z` above 0,
  or inside something that is.
- **Grouping only merges rows.** It merges just the ones described above, and a group's pixel-ms are
  their sum. A banner's visible pixels, its showings and its total never change.
- **The suspects' figures are exact.** The right suspects are chosen and ranked, and a section's
  figures are those of the scene with its suspects and their contents marked transparent. No banner
  ever loses by that, and going without all of them gains at least as much as any one.
- **A refusal gives no report.** A refused scene exits with 1, and an unknown suspect with 2. A
  scene that's accepted has a banner and unique names, and its events are in order and within
  `end_ms`.

It's also proved that a share is rounded correctly, and that measuring a page can't go on forever.

### Only tested
- **What's printed is compared with a model.** On small generated scenes, the whole output has to
  match that of a separate program that looks at every pixel in every millisecond. That covers
  reading a valid scene, passing on the options, which number goes where, the wording and the order
  of the rows. It also shows that trying suspects leaves the usual report as it was.
- **Examples cover the rest of the mistakes,** such as an unknown field or a blank name, as well as
  the messages, the other exit codes, and the shares `<0.1%` and `>99.9%`.
- **Damaged and extreme scenes are tried,** to see that a replay finishes without a panic. Overflow
  and indexes are checked as the program runs.
- **Large scenes have to take only seconds.** They include a page nested 100,000 deep, a banner
  under 100,000 covers in five kinds of layout, a reflow of a million events and a feed with
  hundreds of suspects. Other layouts can take [far longer](#speed).

To check all of this, run `stet prove --thorough` and then `stet test --thorough --scripts`.

## Speed
20,000 scrolls past 5,000 elements, 200 of them banners, take about a second. So does a reflow that
moves and resizes them all at each of 120 moments. The whole page is measured once for each moment
that has any events, or with `--events` after every event, so multiply these times by that number:

| Scene | One measurement |
|-|-|
| a banner under 500 scattered covers | 0.3 ms |
| a banner under 32,000 scattered covers | 0.06 s |
| a banner under 4,000 crossing bars | 0.6 s, and four times that for twice as many |
| a banner under 5,000 covers, each smaller than the last and within it | 1.5 s, and four times that for twice as many |
| 8,000 banners, each inside or on top of the last | up to 0.5 s, and four times that for twice as many |

`--group` adds little: nothing noticeable to those scrolls, and about a quarter where one banner is
under 100 groups at once.

Suspects are followed during the real replay, and a banner is only measured again without one while
that suspect hides some of it. `Without all of these` is one more replay. So `--suspects` takes
about two seconds on 20,000 scrolls down a feed with 200 sticky titles. It takes longer where many
hide one banner at once, or where a suspect was hiding a crowd of other covers: add a row of 200
fixed widgets that every banner passes under, and it's 45 s. A banner's showings are kept once more
for each suspect that ever hides it.
