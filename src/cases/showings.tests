// How the command follows a banner through time: its showings, and what --events lists.
import server/scenarios { CommandResult, run_command, write_file }
import ../main { with_tool }
import ./scenes { Setting, scene_json, scrolls, tiny, tiny_ad }

test "several showings, some of them too short" with scenarios {
  events = scrolls([(5, 10), (6, 0), (8, 9), (9, 8), (13, 10), (14, 0)])
  with_tool(() => {
    expect run_command("", input: scene_json(tiny_ad, events, end_ms: 20, setting: tiny)).stdout
      == """
        Replayed 6 events over 20 ms.
        A showing qualifies if it stays above 12.5% visible for 5 ms.

        ad: 2 qualifying showings, 11 ms in all
          0 to 5 ms (5 ms)
          14 to 20 ms (6 ms)
          2 showings were too short. The longest: 9 to 13 ms (4 ms)
                       share  pixel-ms   for  at most
          visible      69.5%     1,390
          off screen   30.5%       610  7 ms   100 px
          total       100.0%     2,000

        """
  })
}

test "the longest of the short showings is named wherever it comes, or the first in a tie"
    with scenarios {
  // The three showings begin at 0, 10 and 20 ms.
  (ends, longest) = each(
    ([4, 13, 22], "0 to 4 ms (4 ms)"),
    ([2, 14, 23], "10 to 14 ms (4 ms)"),
    ([3, 12, 24], "20 to 24 ms (4 ms)"),
    ([1, 13, 23], "10 to 13 ms (3 ms)"),
  )
  events = scrolls([(ends[0], 10), (10, 0), (ends[1], 10), (20, 0), (ends[2], 10)])
  with_tool(() => {
    printed = run_command("", input: scene_json(tiny_ad, events, end_ms: 30, setting: tiny)).stdout
    expect printed.lines()[4] == "  3 showings were too short. The longest: {longest}"
  })
}

test "a showing needs more than the threshold's share of the banner's current size" with scenarios {
  elements = """
    \{"name": "sale", "width": 1000, "height": 100, "banner": true},
    \{"name": "empty", "y": 300, "width": 0, "height": 100, "banner": true},
    \{"name": "bar", "width": 875, "height": 100, "fixed": true}
    """
  events = """
    \{"at_ms": 500, "do": "resize", "element": "bar", "width": 874},
    \{"at_ms": 1000, "do": "resize", "element": "sale", "width": 900},
    \{"at_ms": 1500, "do": "resize", "element": "sale", "height": 200}
    """
  expected = """
    Replayed 3 events over 2,000 ms.
    A showing qualifies if it stays above 12.5% visible for 500 ms.

    sale: 2 qualifying showings, 1,000 ms in all
      500 to 1,000 ms (500 ms)
      1,500 to 2,000 ms (500 ms)
                       share     pixel-ms       for    at most
      visible          25.6%   60,150,000
      covered by bar   74.4%  174,850,000  2,000 ms  87,500 px
      total           100.0%  235,000,000

    empty: never above the threshold
      It had no area, or no time passed.

    """
  setting = Setting { above_percent: "12.5", for_ms: 500 }
  with_tool(() => {
    write_file("visit.json", scene_json(elements, events, setting: setting))
    expect run_command("visit.json") == CommandResult { stdout: expected }
  })
}

test "a banner with no area, or a replay with no time, never shows" with scenarios {
  (ad, end_ms) =
    each((`{"name": "ad", "width": 0, "height": 10, "banner": true}`, 20), (tiny_ad, 0))
  input = scene_json(ad, end_ms: end_ms, setting: tiny)
  with_tool(() => {
    printed = run_command("", input: input).stdout
    expect printed.ends_with(
      "ad: never above the threshold\n  It had no area, or no time passed.\n"
    )
  })
}

test "--events lists every event, even one that's undone at once, before the report"
    with scenarios {
  events = """
    \{"at_ms": 3, "do": "move", "element": "ad", "x": 5, "y": -2},
    \{"at_ms": 3, "do": "resize", "element": "ad", "width": 0},
    \{"at_ms": 9, "do": "scroll", "y": 4}
    """
  listing = """
    At the start
      ad: 100 of 100 px visible (100.0%)

    At 3 ms, move ad to x 5, y -2
      ad: 40 of 100 px visible (40.0%); 60 off screen

    At 3 ms, resize ad to width 0
      ad: 0 of 0 px visible

    At 9 ms, scroll viewport to y 4
      ad: 0 of 0 px visible


    """
  input = scene_json(tiny_ad, events, end_ms: 9, setting: tiny)
  with_tool(() => {
    summary = run_command("", input: input).stdout
    expect run_command("--events", input: input) == CommandResult { stdout: listing + summary }
  })
}

test "only a moment's last page counts in a reflow, and --events still lists them all"
    with scenarios {
  elements = """
    \{"name": "sale", "x": 500, "width": 500, "height": 200, "banner": true},
    \{"name": "tile", "width": 500, "height": 200}
    """
  events = """
    \{"at_ms": 1000, "do": "resize", "width": 600},
    \{"at_ms": 1000, "do": "move", "element": "sale", "x": 300},
    \{"at_ms": 1000, "do": "resize", "element": "sale", "width": 300},
    \{"at_ms": 1000, "do": "resize", "element": "tile", "width": 300},
    \{"at_ms": 1500, "do": "resize", "width": 1000},
    \{"at_ms": 1500, "do": "resize", "element": "tile", "width": 400},
    \{"at_ms": 2000, "do": "move", "element": "sale", "x": 0}
    """
  expected = """
    Replayed 7 events over 2,000 ms.
    A showing qualifies if it stays above 50% visible for 1,000 ms.

    sale: 1 qualifying showing, 2,000 ms in all
      0 to 2,000 ms (2,000 ms)
                        share     pixel-ms     for    at most
      visible           93.8%  150,000,000
      covered by tile    6.3%   10,000,000  500 ms  20,000 px
      total            100.0%  160,000,000

    """
  listing = """
    At the start
      sale: 100,000 of 100,000 px visible (100.0%)

    At 1,000 ms, resize viewport to width 600
      sale: 20,000 of 100,000 px visible (20.0%); 80,000 off screen

    At 1,000 ms, move sale to x 300
      sale: 20,000 of 100,000 px visible (20.0%); 40,000 off screen; 40,000 covered by tile

    At 1,000 ms, resize sale to width 300
      sale: 20,000 of 60,000 px visible (33.3%); 40,000 covered by tile

    At 1,000 ms, resize tile to width 300
      sale: 60,000 of 60,000 px visible (100.0%)

    At 1,500 ms, resize viewport to width 1000
      sale: 60,000 of 60,000 px visible (100.0%)

    At 1,500 ms, resize tile to width 400
      sale: 40,000 of 60,000 px visible (66.7%); 20,000 covered by tile

    At 2,000 ms, move sale to x 0
      sale: 0 of 60,000 px visible (0.0%); 60,000 covered by tile


    """
  input = scene_json(elements, events)
  with_tool(() => {
    expect run_command("", input: input) == CommandResult { stdout: expected }
    expect run_command("--events", input: input) == CommandResult { stdout: listing + expected }
  })
}
