// What covers a banner, as the command reports it: the stacking order, rising and floating.
import server/scenarios { CommandResult, run_command }
import ../main { with_tool }
import ./scenes { scene_json, tiny, tiny_ad }

test "a sticky header with no z covers a banner that's listed after it" with scenarios {
  elements = """
    \{"name": "header", "width": 1000, "height": 120, "sticky_top": 0},
    \{"name": "sale", "y": 120, "width": 1000, "height": 200, "banner": true}
    """
  events = """
    \{"at_ms": 500, "do": "scroll", "y": 120}
    """
  expected = """
    Replayed 1 event over 2,000 ms.
    A showing qualifies if it stays above 50% visible for 1,000 ms.

    sale: no qualifying showing
      1 showing was too short: 0 to 500 ms (500 ms)
                          share     pixel-ms       for     at most
      visible             55.0%  220,000,000
      covered by header   45.0%  180,000,000  1,500 ms  120,000 px
      total              100.0%  400,000,000

    Without header: 1 banner rescued, 2,000 ms gained
      sale: 100.0% visible (was 55.0%), 2,000 ms qualifying (was 0 ms), rescued
        0 to 2,000 ms (2,000 ms)

    """
  with_tool(() => {
    expect run_command("--suspects", input: scene_json(elements, events))
      == CommandResult { stdout: expected }
  })
}

test "what's fixed and has no z is over a z of 0, under a z of 1, and rises" with scenarios {
  elements = """
    \{"name": "wrap", "width": 1000, "height": 80, "transparent": true},
    \{"name": "chat", "x": 100, "y": 100, "width": 300, "height": 200, "parent": "wrap",
     "fixed": true},
    \{"name": "cookies", "x": 300, "y": 100, "width": 200, "height": 200, "fixed": true},
    \{"name": "badge", "x": 100, "y": 100, "width": 100, "height": 200, "z": 1},
    \{"name": "flat", "x": 500, "y": 100, "width": 100, "height": 200, "fixed": true, "z": 0},
    \{"name": "card", "width": 1000, "height": 80, "z": 0, "transparent": true},
    \{"name": "held", "x": 600, "y": 100, "width": 100, "height": 200, "parent": "card",
     "fixed": true},
    \{"name": "sale", "x": 100, "y": 100, "width": 800, "height": 200, "z": 0, "banner": true},
    \{"name": "top", "x": 400, "y": 100, "width": 100, "height": 100, "z": 1, "banner": true}
    """
  expected = """
    At the start
      sale: 80,000 of 160,000 px visible (50.0%); 10,000 covered by top; 20,000 covered by badge; 30,000 covered by cookies; 20,000 covered by chat
      top: 10,000 of 10,000 px visible (100.0%)

    Replayed 0 events over 2,000 ms.
    A showing qualifies if it stays above 50% visible for 1,000 ms.

    sale: never above the threshold
                           share     pixel-ms       for    at most
      visible              50.0%  160,000,000
      covered by cookies   18.8%   60,000,000  2,000 ms  30,000 px
      covered by badge     12.5%   40,000,000  2,000 ms  20,000 px
      covered by chat      12.5%   40,000,000  2,000 ms  20,000 px
      covered by top        6.3%   20,000,000  2,000 ms  10,000 px
      total               100.0%  320,000,000

    top: 1 qualifying showing, 2,000 ms in all
      0 to 2,000 ms (2,000 ms)
                share    pixel-ms  for  at most
      visible  100.0%  20,000,000
      total    100.0%  20,000,000

    """
  with_tool(() => {
    expect run_command("--events", input: scene_json(elements))
      == CommandResult { stdout: expected }
  })
}

test "a fixed pop-up rises out of a wrapper that's listed before the banner" with scenarios {
  elements = """
    \{"name": "app", "width": 1000, "height": 80, "transparent": true},
    \{"name": "newsletter", "x": 200, "y": 50, "width": 600, "height": 400, "parent": "app",
     "z": 9999, "fixed": true},
    \{"name": "sale", "x": 100, "y": 100, "width": 800, "height": 200, "banner": true}
    """
  expected = """
    Replayed 0 events over 2,000 ms.
    A showing qualifies if it stays above 50% visible for 1,000 ms.

    sale: never above the threshold
                              share     pixel-ms       for     at most
      visible                 25.0%   80,000,000
      covered by newsletter   75.0%  240,000,000  2,000 ms  120,000 px
      total                  100.0%  320,000,000

    """
  with_tool(() => {
    expect run_command("", input: scene_json(elements)) == CommandResult { stdout: expected }
  })
}

test "a fixed or sticky wrapper holds its pop-up, and a z below 0 doesn't sink under its parent"
    with scenarios {
  elements = """
    \{"name": "stuck", "width": 1000, "height": 80, "sticky_top": 0, "transparent": true},
    \{"name": "a", "x": 100, "y": 100, "width": 100, "height": 200, "parent": "stuck", "z": 9},
    \{"name": "pinned", "width": 1000, "height": 80, "fixed": true, "transparent": true},
    \{"name": "b", "x": 200, "y": 100, "width": 100, "height": 200, "parent": "pinned", "z": 9},
    \{"name": "plain", "width": 1000, "height": 80, "transparent": true},
    \{"name": "c", "x": 300, "y": 100, "width": 100, "height": 200, "parent": "plain", "z": 9},
    \{"name": "sale", "x": 100, "y": 100, "width": 800, "height": 200, "z": 1, "banner": true},
    \{"name": "card", "y": 400, "width": 400, "height": 200},
    \{"name": "boots", "width": 400, "height": 200, "parent": "card", "z": -1, "banner": true}
    """
  expected = """
    Replayed 0 events over 2,000 ms.
    A showing qualifies if it stays above 50% visible for 1,000 ms.

    sale: 1 qualifying showing, 2,000 ms in all
      0 to 2,000 ms (2,000 ms)
                     share     pixel-ms       for    at most
      visible        87.5%  280,000,000
      covered by c   12.5%   40,000,000  2,000 ms  20,000 px
      total         100.0%  320,000,000

    boots: 1 qualifying showing, 2,000 ms in all
      0 to 2,000 ms (2,000 ms)
                share     pixel-ms  for  at most
      visible  100.0%  160,000,000
      total    100.0%  160,000,000

    """
  with_tool(() => {
    expect run_command("", input: scene_json(elements)) == CommandResult { stdout: expected }
  })
}

test "a z of 0 holds a pop-up and doesn't rise, and what's in a pinned wrapper covers a banner"
    with scenarios {
  elements = """
    \{"name": "zero", "width": 1000, "height": 80, "z": 0, "transparent": true},
    \{"name": "a", "x": 100, "y": 100, "width": 100, "height": 200, "parent": "zero", "z": 9,
     "fixed": true},
    \{"name": "stuck", "width": 1000, "height": 80, "sticky_top": 0, "transparent": true},
    \{"name": "b", "x": 200, "y": 100, "width": 100, "height": 200, "parent": "stuck", "z": 9},
    \{"name": "pinned", "width": 1000, "height": 80, "fixed": true, "transparent": true},
    \{"name": "c", "x": 300, "y": 100, "width": 100, "height": 200, "parent": "pinned", "z": 9},
    \{"name": "plain", "width": 1000, "height": 80, "transparent": true},
    \{"name": "d", "x": 400, "y": 100, "width": 100, "height": 200, "parent": "plain", "z": 9},
    \{"name": "e", "x": 500, "y": 100, "width": 100, "height": 200, "parent": "plain", "z": 0,
     "fixed": true},
    \{"name": "sale", "x": 100, "y": 100, "width": 800, "height": 200, "banner": true}
    """
  expected = """
    Replayed 0 events over 2,000 ms.
    A showing qualifies if it stays above 50% visible for 1,000 ms.

    sale: 1 qualifying showing, 2,000 ms in all
      0 to 2,000 ms (2,000 ms)
                     share     pixel-ms       for    at most
      visible        62.5%  200,000,000
      covered by d   12.5%   40,000,000  2,000 ms  20,000 px
      covered by c   12.5%   40,000,000  2,000 ms  20,000 px
      covered by b   12.5%   40,000,000  2,000 ms  20,000 px
      total         100.0%  320,000,000

    """
  with_tool(() => {
    expect run_command("", input: scene_json(elements)) == CommandResult { stdout: expected }
  })
}

test "a menu that rises is still scrolled and clipped by its real parents" with scenarios {
  elements = """
    \{"name": "header", "width": 1000, "height": 250, "clips": true, "transparent": true},
    \{"name": "nav", "y": 20, "width": 1000, "height": 60, "parent": "header"},
    \{"name": "menu", "x": 100, "y": 60, "width": 800, "height": 400, "parent": "nav", "z": 10},
    \{"name": "sale", "x": 100, "y": 100, "width": 800, "height": 200, "banner": true}
    """
  events = """
    \{"at_ms": 500, "do": "scroll", "y": 50},
    \{"at_ms": 1000, "do": "resize", "element": "header", "height": 150}
    """
  expected = """
    At the start
      sale: 40,000 of 160,000 px visible (25.0%); 120,000 covered by menu

    At 500 ms, scroll viewport to y 50
      sale: 40,000 of 160,000 px visible (25.0%); 120,000 covered by menu

    At 1,000 ms, resize header to height 150
      sale: 120,000 of 160,000 px visible (75.0%); 40,000 covered by menu

    Replayed 2 events over 2,000 ms.
    A showing qualifies if it stays above 50% visible for 1,000 ms.

    sale: 1 qualifying showing, 1,000 ms in all
      1,000 to 2,000 ms (1,000 ms)
                        share     pixel-ms       for     at most
      visible           50.0%  160,000,000
      covered by menu   50.0%  160,000,000  2,000 ms  120,000 px
      total            100.0%  320,000,000

    """
  with_tool(() => {
    expect run_command("--events", input: scene_json(elements, events))
      == CommandResult { stdout: expected }
  })
}

test "of the elements that rise, the topmost is charged" with scenarios {
  elements = """
    \{"name": "left", "width": 10, "height": 10, "transparent": true},
    \{"name": "right", "width": 10, "height": 10, "transparent": true},
    \{"name": "sale", "x": 100, "y": 100, "width": 800, "height": 200, "banner": true},
    \{"name": "cookies", "x": 100, "y": 100, "width": 300, "height": 200, "parent": "right",
     "z": 5},
    \{"name": "chat", "x": 200, "y": 100, "width": 300, "height": 200, "parent": "left", "z": 5},
    \{"name": "side", "width": 10, "height": 10, "z": 4, "transparent": true},
    \{"name": "inner", "width": 10, "height": 10, "parent": "side", "transparent": true},
    \{"name": "survey", "x": 400, "y": 100, "width": 300, "height": 200, "parent": "inner",
     "z": 99},
    \{"name": "note", "x": 600, "y": 100, "width": 200, "height": 200, "parent": "side", "z": 1}
    """
  expected = """
    At the start
      sale: 20,000 of 160,000 px visible (12.5%); 60,000 covered by chat; 20,000 covered by cookies; 40,000 covered by survey; 20,000 covered by note

    Replayed 0 events over 2,000 ms.
    A showing qualifies if it stays above 50% visible for 1,000 ms.

    sale: never above the threshold
                           share     pixel-ms       for    at most
      visible              12.5%   40,000,000
      covered by chat      37.5%  120,000,000  2,000 ms  60,000 px
      covered by survey    25.0%   80,000,000  2,000 ms  40,000 px
      covered by cookies   12.5%   40,000,000  2,000 ms  20,000 px
      covered by note      12.5%   40,000,000  2,000 ms  20,000 px
      total               100.0%  320,000,000

    """
  with_tool(() => {
    expect run_command("--events", input: scene_json(elements))
      == CommandResult { stdout: expected }
  })
}

test "a fixed dialog rises out of a banner, and a tip doesn't" with scenarios {
  elements = """
    \{"name": "sale", "y": 100, "width": 500, "height": 200, "banner": true},
    \{"name": "tip", "x": 400, "width": 200, "height": 200, "parent": "sale", "z": 5},
    \{"name": "dialog", "width": 1000, "height": 600, "parent": "sale", "z": 1, "fixed": true,
     "transparent": true},
    \{"name": "form", "x": 300, "y": 100, "width": 400, "height": 100, "parent": "dialog"},
    \{"name": "boots", "x": 500, "y": 100, "width": 500, "height": 200, "banner": true}
    """
  expected = """
    At the start
      sale: 80,000 of 100,000 px visible (80.0%); 20,000 covered by form
      boots: 80,000 of 100,000 px visible (80.0%); 20,000 covered by form

    Replayed 0 events over 2,000 ms.
    A showing qualifies if it stays above 50% visible for 1,000 ms.

    sale: 1 qualifying showing, 2,000 ms in all
      0 to 2,000 ms (2,000 ms)
                        share     pixel-ms       for    at most
      visible           80.0%  160,000,000
      covered by form   20.0%   40,000,000  2,000 ms  20,000 px
      total            100.0%  200,000,000

    boots: 1 qualifying showing, 2,000 ms in all
      0 to 2,000 ms (2,000 ms)
                        share     pixel-ms       for    at most
      visible           80.0%  160,000,000
      covered by form   20.0%   40,000,000  2,000 ms  20,000 px
      total            100.0%  200,000,000

    """
  with_tool(() => {
    expect run_command("--events", input: scene_json(elements))
      == CommandResult { stdout: expected }
  })
}

test "a banner rises, and a fixed element with a z below 0 covers the banner that it's in"
    with scenarios {
  elements = """
    \{"name": "main", "width": 1000, "height": 2000},
    \{"name": "sale", "x": 100, "width": 800, "height": 200, "parent": "main", "z": 3,
     "banner": true},
    \{"name": "boots", "x": 100, "y": 400, "width": 800, "height": 200, "parent": "main",
     "banner": true},
    \{"name": "ribbon", "y": 550, "width": 1000, "height": 50, "parent": "boots", "z": -1,
     "fixed": true},
    \{"name": "top-bar", "width": 1000, "height": 120, "z": 2, "fixed": true}
    """
  expected = """
    Replayed 0 events over 2,000 ms.
    A showing qualifies if it stays above 50% visible for 1,000 ms.

    sale: 1 qualifying showing, 2,000 ms in all
      0 to 2,000 ms (2,000 ms)
                share     pixel-ms  for  at most
      visible  100.0%  320,000,000
      total    100.0%  320,000,000

    boots: 1 qualifying showing, 2,000 ms in all
      0 to 2,000 ms (2,000 ms)
                          share     pixel-ms       for    at most
      visible             75.0%  240,000,000
      covered by ribbon   25.0%   80,000,000  2,000 ms  40,000 px
      total              100.0%  320,000,000

    """
  with_tool(() => {
    expect run_command("", input: scene_json(elements)) == CommandResult { stdout: expected }
  })
}

test "a fixed dialog inside a banner interrupts its showing" with scenarios {
  elements = """
    \{"name": "sale", "x": 100, "y": 100, "width": 800, "height": 200, "banner": true},
    \{"name": "photo", "width": 400, "height": 200, "parent": "sale"},
    \{"name": "terms", "width": 0, "height": 0, "parent": "sale", "fixed": true}
    """
  events = """
    \{"at_ms": 600, "do": "resize", "element": "terms", "width": 1000, "height": 600},
    \{"at_ms": 1400, "do": "resize", "element": "terms", "width": 0, "height": 0}
    """
  expected = """
    Replayed 2 events over 2,000 ms.
    A showing qualifies if it stays above 50% visible for 1,000 ms.

    sale: no qualifying showing
      2 showings were too short. The longest: 0 to 600 ms (600 ms)
                         share     pixel-ms     for     at most
      visible            60.0%  192,000,000
      covered by terms   40.0%  128,000,000  800 ms  160,000 px
      total             100.0%  320,000,000

    """
  with_tool(() => {
    expect run_command("", input: scene_json(elements, events))
      == CommandResult { stdout: expected }
  })
}

test "a fixed banner inside another isn't covered by the other's parts" with scenarios {
  z = each("", `, "z": 0`)
  elements = """
    \{"name": "ad", "width": 1000, "height": 600, "banner": true},
    \{"name": "offer", "width": 1000, "height": 600, "parent": "ad", "fixed": true, "banner": true{z}},
    \{"name": "art", "width": 1000, "height": 600, "parent": "ad"}
    """
  expected = """
    Replayed 0 events over 2,000 ms.
    A showing qualifies if it stays above 50% visible for 1,000 ms.

    ad: never above the threshold
                         share       pixel-ms       for     at most
      visible             0.0%              0
      covered by offer  100.0%  1,200,000,000  2,000 ms  600,000 px
      total             100.0%  1,200,000,000

    offer: 1 qualifying showing, 2,000 ms in all
      0 to 2,000 ms (2,000 ms)
                share       pixel-ms  for  at most
      visible  100.0%  1,200,000,000
      total    100.0%  1,200,000,000

    """
  with_tool(() => {
    expect run_command("", input: scene_json(elements)) == CommandResult { stdout: expected }
  })
}

test "a dialog inside a banner covers the banners among its parts, whatever the zs" with scenarios {
  elements = """
    \{"name": "ad", "width": 1000, "height": 600, "z": 1, "banner": true},
    \{"name": "dialog", "width": 600, "height": 400, "parent": "ad", "fixed": true, "z": 1},
    \{"name": "offer", "width": 400, "height": 400, "parent": "dialog", "banner": true},
    \{"name": "art", "width": 1000, "height": 600, "parent": "ad", "z": 2},
    \{"name": "price", "x": 400, "width": 400, "height": 200, "parent": "art", "banner": true},
    \{"name": "chat", "y": 300, "width": 100, "height": 100, "fixed": true, "z": 2}
    """
  expected = """
    At the start
      ad: 360,000 of 600,000 px visible (60.0%); 10,000 covered by chat; 150,000 covered by offer; 80,000 covered by dialog
      offer: 150,000 of 160,000 px visible (93.8%); 10,000 covered by chat
      price: 40,000 of 80,000 px visible (50.0%); 40,000 covered by dialog

    Replayed 0 events over 2,000 ms.
    A showing qualifies if it stays above 50% visible for 1,000 ms.

    ad: 1 qualifying showing, 2,000 ms in all
      0 to 2,000 ms (2,000 ms)
                          share       pixel-ms       for     at most
      visible             60.0%    720,000,000
      covered by offer    25.0%    300,000,000  2,000 ms  150,000 px
      covered by dialog   13.3%    160,000,000  2,000 ms   80,000 px
      covered by chat      1.7%     20,000,000  2,000 ms   10,000 px
      total              100.0%  1,200,000,000

    offer: 1 qualifying showing, 2,000 ms in all
      0 to 2,000 ms (2,000 ms)
                        share     pixel-ms       for    at most
      visible           93.8%  300,000,000
      covered by chat    6.3%   20,000,000  2,000 ms  10,000 px
      total            100.0%  320,000,000

    price: never above the threshold
                          share     pixel-ms       for    at most
      visible             50.0%   80,000,000
      covered by dialog   50.0%   80,000,000  2,000 ms  40,000 px
      total              100.0%  160,000,000

    """
  with_tool(() => {
    expect run_command("--events", input: scene_json(elements))
      == CommandResult { stdout: expected }
  })
}

test "a sticky title covers a banner in a scrolled panel, after each clip has taken its part"
    with scenarios {
  elements = """
    \{"name": "panel", "width": 400, "height": 300, "clips": true},
    \{"name": "section", "width": 500, "height": 300, "parent": "panel", "transparent": true},
    \{"name": "title", "width": 500, "height": 50, "parent": "section", "sticky_top": 0},
    \{"name": "frame", "y": 100, "width": 300, "height": 200, "parent": "section", "clips": true},
    \{"name": "sale", "width": 500, "height": 200, "parent": "frame", "banner": true}
    """
  events = """
    \{"at_ms": 500, "do": "scroll", "element": "panel", "y": 100},
    \{"at_ms": 1000, "do": "scroll", "element": "panel", "y": 280},
    \{"at_ms": 1500, "do": "scroll", "element": "panel", "y": -50}
    """
  expected = """
    At the start
      sale: 60,000 of 100,000 px visible (60.0%); 20,000 clipped by panel; 20,000 clipped by frame

    At 500 ms, scroll panel to y 100
      sale: 45,000 of 100,000 px visible (45.0%); 20,000 clipped by panel; 20,000 clipped by frame; 15,000 covered by title

    At 1,000 ms, scroll panel to y 280
      sale: 0 of 100,000 px visible (0.0%); 90,000 off screen; 2,000 clipped by panel; 2,000 clipped by frame; 6,000 covered by title

    At 1,500 ms, scroll panel to y -50
      sale: 45,000 of 100,000 px visible (45.0%); 40,000 clipped by panel; 15,000 clipped by frame

    Replayed 3 events over 2,000 ms.
    A showing qualifies if it stays above 50% visible for 1,000 ms.

    sale: no qualifying showing
      1 showing was too short: 0 to 500 ms (500 ms)
                         share     pixel-ms       for    at most
      visible            37.5%   75,000,000
      off screen         22.5%   45,000,000    500 ms  90,000 px
      clipped by panel   20.5%   41,000,000  2,000 ms  40,000 px
      clipped by frame   14.3%   28,500,000  2,000 ms  20,000 px
      covered by title    5.3%   10,500,000  1,000 ms  15,000 px
      total             100.0%  200,000,000

    """
  with_tool(() => {
    expect run_command("--events", input: scene_json(elements, events))
      == CommandResult { stdout: expected }
  })
}

test "README.md's ways to close a pop-up or a header work, and those it warns of don't"
    with scenarios {
  popup = `{"name": "top", "fixed": true, "clips": true, "width": 10, "height": 10}`
  child = `{"name": "form", "parent": "top", "width": 10, "height": 10}`
  fixed_child = `{"name": "form", "parent": "top", "fixed": true, "width": 10, "height": 10}`
  header = `{"name": "top", "sticky_top": 0, "width": 10, "height": 10}`
  clipping_header = `{"name": "top", "sticky_top": 0, "clips": true, "width": 10, "height": 10}`
  shrink = `{"at_ms": 6, "do": "resize", "element": "top", "height": 0}`
  shrink_child = `{"at_ms": 6, "do": "resize", "element": "form", "height": 0}`
  move_up = `{"at_ms": 6, "do": "move", "element": "top", "y": -10}`
  (covers, events, is_closed) = each(
    ("{popup}, {child}", shrink, true),
    ("{popup}, {child}", move_up, true),
    ("{popup}, {fixed_child}", shrink, false),
    ("{popup}, {fixed_child}", move_up, false),
    (header, shrink, true),
    (header, move_up, false),
    ("{header}, {child}", shrink, false),
    ("{header}, {child}", "{shrink}, {shrink_child}", true),
    ("{clipping_header}, {child}", shrink, true),
    ("{clipping_header}, {fixed_child}", shrink, false),
  )
  input = scene_json("{tiny_ad}, {covers}", events, end_ms: 20, setting: tiny)
  verdict = if is_closed {
    "1 qualifying showing, 14 ms in all"
  } else {
    "never above the threshold"
  }

  with_tool(() => {
    expect run_command("", input: input).stdout.lines()[3] == "ad: {verdict}"
  })
}

test "a header that clips takes its menu with it when it's resized to 0" with scenarios {
  elements = """
    \{"name": "ad", "width": 1000, "height": 400, "banner": true},
    \{"name": "header", "width": 1000, "height": 240, "sticky_top": 0, "z": 1, "clips": true},
    \{"name": "menu", "width": 1000, "height": 240, "parent": "header"}
    """
  events = """
    \{"at_ms": 500, "do": "resize", "element": "header", "height": 0}
    """
  expected = """
    Replayed 1 event over 2,000 ms.
    A showing qualifies if it stays above 50% visible for 1,000 ms.

    ad: 1 qualifying showing, 1,500 ms in all
      500 to 2,000 ms (1,500 ms)
                          share     pixel-ms     for     at most
      visible             85.0%  680,000,000
      covered by header   15.0%  120,000,000  500 ms  240,000 px
      total              100.0%  800,000,000

    """
  with_tool(() => {
    expect run_command("--group", input: scene_json(elements, events))
      == CommandResult { stdout: expected }
  })
}
