// How --group charges a header or a pop-up, with its contents, as one cover.
import server/scenarios { CommandResult, run_command }
import ../main { with_tool }
import ./scenes { scene_json, scrolls }

fn header_in_four_parts() -> Text {
  elements = """
    \{"name": "header", "width": 1000, "height": 120, "sticky_top": 0, "z": 5},
    \{"name": "logo", "width": 200, "height": 70, "parent": "header"},
    \{"name": "search", "x": 200, "width": 600, "height": 70, "parent": "header"},
    \{"name": "cart", "x": 800, "width": 200, "height": 70, "parent": "header"},
    \{"name": "menu", "y": 70, "width": 1000, "height": 50, "parent": "header"},
    \{"name": "sale", "y": 400, "width": 1000, "height": 200, "banner": true},
    \{"name": "chat", "x": 700, "y": 300, "width": 300, "height": 300, "fixed": true, "z": 6}
    """
  scene_json(elements, scrolls([(1500, 330), (2000, 400)]), end_ms: 3000)
}

test "without --group, each part of a header has its own row" with scenarios {
  expected = """
    Replayed 2 events over 3,000 ms.
    A showing qualifies if it stays above 50% visible for 1,000 ms.

    sale: 1 qualifying showing, 2,000 ms in all
      0 to 2,000 ms (2,000 ms)
                          share     pixel-ms       for    at most
      visible             60.8%  365,000,000
      covered by chat     15.0%   90,000,000  1,500 ms  60,000 px
      covered by menu     12.5%   75,000,000  1,500 ms  50,000 px
      covered by search    7.0%   42,000,000  1,000 ms  42,000 px
      covered by cart      2.3%   14,000,000  1,000 ms  14,000 px
      covered by logo      2.3%   14,000,000  1,000 ms  14,000 px
      total              100.0%  600,000,000

    """
  with_tool(() => {
    expect run_command("", input: header_in_four_parts()) == CommandResult { stdout: expected }
  })
}

test "--group gives a header one row, adds no suspects and changes no section" with scenarios {
  summary = """
    Replayed 2 events over 3,000 ms.
    A showing qualifies if it stays above 50% visible for 1,000 ms.

    sale: 1 qualifying showing, 2,000 ms in all
      0 to 2,000 ms (2,000 ms)
                          share     pixel-ms       for     at most
      visible             60.8%  365,000,000
      covered by header   24.2%  145,000,000  1,500 ms  120,000 px
      covered by chat     15.0%   90,000,000  1,500 ms   60,000 px
      total              100.0%  600,000,000

    """
  sections = """
    Without header: 0 banners rescued, 1,000 ms gained
      sale: 85.0% visible (was 60.8%), 3,000 ms qualifying (was 2,000 ms)
        0 to 3,000 ms (3,000 ms)

    Without chat: 0 banners rescued, 0 ms gained
      sale: 75.8% visible (was 60.8%), 2,000 ms qualifying (was 2,000 ms)

    Without menu: no change

    Without all of these: 0 banners rescued, 1,000 ms gained
      sale: 100.0% visible (was 60.8%), 3,000 ms qualifying (was 2,000 ms)
        0 to 3,000 ms (3,000 ms)

    """
  input = header_in_four_parts()
  with_tool(() => {
    expect run_command("--group", input: input) == CommandResult { stdout: summary }
    expect run_command("--suspects --group --without menu", input: input)
      == CommandResult { stdout: summary + "\n" + sections }
  })
}

test "a group's time counts each millisecond once, and its peak is of one moment" with scenarios {
  elements = """
    \{"name": "header", "width": 1000, "height": 100, "sticky_top": 0, "z": 1},
    \{"name": "dropdown", "y": 100, "width": 200, "height": 0, "parent": "header"},
    \{"name": "basket", "x": 800, "y": 100, "width": 200, "height": 0, "parent": "header"},
    \{"name": "sale", "y": 100, "width": 1000, "height": 200, "banner": true}
    """
  events = """
    \{"at_ms": 500, "do": "resize", "element": "dropdown", "height": 200},
    \{"at_ms": 1000, "do": "resize", "element": "basket", "height": 100},
    \{"at_ms": 1200, "do": "resize", "element": "dropdown", "height": 0},
    \{"at_ms": 1400, "do": "resize", "element": "basket", "height": 150},
    \{"at_ms": 1600, "do": "resize", "element": "basket", "height": 0}
    """
  expected = """
    At the start
      sale: 200,000 of 200,000 px visible (100.0%)

    At 500 ms, resize dropdown to height 200
      sale: 160,000 of 200,000 px visible (80.0%); 40,000 covered by header

    At 1,000 ms, resize basket to height 100
      sale: 140,000 of 200,000 px visible (70.0%); 60,000 covered by header

    At 1,200 ms, resize dropdown to height 0
      sale: 180,000 of 200,000 px visible (90.0%); 20,000 covered by header

    At 1,400 ms, resize basket to height 150
      sale: 170,000 of 200,000 px visible (85.0%); 30,000 covered by header

    At 1,600 ms, resize basket to height 0
      sale: 200,000 of 200,000 px visible (100.0%)

    Replayed 5 events over 2,000 ms.
    A showing qualifies if it stays above 50% visible for 1,000 ms.

    sale: 1 qualifying showing, 2,000 ms in all
      0 to 2,000 ms (2,000 ms)
                          share     pixel-ms       for    at most
      visible             89.5%  358,000,000
      covered by header   10.5%   42,000,000  1,100 ms  60,000 px
      total              100.0%  400,000,000

    """
  with_tool(() => {
    expect run_command("--group --events", input: scene_json(elements, events))
      == CommandResult { stdout: expected }
  })
}

test "a group has all its contents at any depth, and a transparent element's name" with scenarios {
  elements = """
    \{"name": "boots", "width": 1000, "height": 400, "banner": true},
    \{"name": "page", "width": 1000, "height": 2000, "transparent": true},
    \{"name": "pop-up", "x": 100, "y": 100, "width": 400, "height": 300, "parent": "page",
     "fixed": true, "transparent": true, "z": 3},
    \{"name": "form", "width": 300, "height": 200, "parent": "pop-up"},
    \{"name": "title", "width": 300, "height": 50, "parent": "form", "sticky_top": 0},
    \{"name": "close", "x": 900, "width": 100, "height": 100, "parent": "form", "fixed": true},
    \{"name": "card", "x": 600, "y": 200, "width": 200, "height": 100, "parent": "page"},
    \{"name": "price", "width": 100, "height": 50, "parent": "card"}
    """
  expected = """
    Replayed 0 events over 2,000 ms.
    A showing qualifies if it stays above 50% visible for 1,000 ms.

    boots: 1 qualifying showing, 2,000 ms in all
      0 to 2,000 ms (2,000 ms)
                          share     pixel-ms       for    at most
      visible             77.5%  620,000,000
      covered by pop-up   17.5%  140,000,000  2,000 ms  70,000 px
      covered by card      3.8%   30,000,000  2,000 ms  15,000 px
      covered by price     1.3%   10,000,000  2,000 ms   5,000 px
      total              100.0%  800,000,000

    """
  with_tool(() => {
    expect run_command("--group", input: scene_json(elements)) == CommandResult { stdout: expected }
  })
}

test "a group stands where its topmost charged part does" with scenarios {
  elements = """
    \{"name": "coats", "width": 1000, "height": 200, "banner": true},
    \{"name": "tip", "y": 100, "width": 200, "height": 100, "z": 9},
    \{"name": "header", "width": 1000, "height": 100, "sticky_top": 0, "z": 1, "transparent": true},
    \{"name": "logo", "width": 100, "height": 100, "parent": "header"},
    \{"name": "menu", "x": 100, "width": 300, "height": 100, "parent": "header"},
    \{"name": "cookies", "x": 200, "width": 200, "height": 100, "fixed": true, "z": 2},
    \{"name": "accept", "width": 50, "height": 50, "parent": "cookies"}
    """
  expected = """
    At the start
      coats: 140,000 of 200,000 px visible (70.0%); 20,000 covered by tip; 20,000 covered by cookies; 20,000 covered by header

    Replayed 0 events over 2,000 ms.
    A showing qualifies if it stays above 50% visible for 1,000 ms.

    coats: 1 qualifying showing, 2,000 ms in all
      0 to 2,000 ms (2,000 ms)
                           share     pixel-ms       for    at most
      visible              70.0%  280,000,000
      covered by tip       10.0%   40,000,000  2,000 ms  20,000 px
      covered by cookies   10.0%   40,000,000  2,000 ms  20,000 px
      covered by header    10.0%   40,000,000  2,000 ms  20,000 px
      total               100.0%  400,000,000

    """
  with_tool(() => {
    expect run_command("--events --group", input: scene_json(elements))
      == CommandResult { stdout: expected }
  })
}

test "--group leaves what's off screen or clipped as it was" with scenarios {
  elements = """
    \{"name": "carousel", "y": 400, "width": 600, "height": 300, "clips": true},
    \{"name": "hats", "x": 400, "width": 400, "height": 300, "parent": "carousel", "banner": true},
    \{"name": "bar", "y": 550, "width": 1000, "height": 50, "fixed": true, "z": 1, "clips": true},
    \{"name": "text", "y": -100, "width": 500, "height": 150, "parent": "bar"},
    \{"name": "ok", "x": 500, "width": 50, "height": 50, "parent": "bar"}
    """
  events = """
    \{"at_ms": 1000, "do": "scroll", "element": "carousel", "x": 400}
    """
  expected = """
    Replayed 1 event over 2,000 ms.
    A showing qualifies if it stays above 50% visible for 1,000 ms.

    hats: never above the threshold
                            share     pixel-ms       for    at most
      visible               37.5%   90,000,000
      off screen            33.3%   80,000,000  2,000 ms  40,000 px
      clipped by carousel   16.7%   40,000,000  1,000 ms  40,000 px
      covered by bar        12.5%   30,000,000  2,000 ms  20,000 px
      total                100.0%  240,000,000

    """
  with_tool(() => {
    expect run_command("--group", input: scene_json(elements, events))
      == CommandResult { stdout: expected }
  })
}

test "--group changes nothing if nothing is fixed or sticky" with scenarios {
  elements = """
    \{"name": "sale", "width": 400, "height": 200, "banner": true},
    \{"name": "card", "width": 200, "height": 100},
    \{"name": "price", "width": 100, "height": 50, "parent": "card"}
    """
  expected = """
    Replayed 0 events over 2,000 ms.
    A showing qualifies if it stays above 50% visible for 1,000 ms.

    sale: 1 qualifying showing, 2,000 ms in all
      0 to 2,000 ms (2,000 ms)
                         share     pixel-ms       for    at most
      visible            75.0%  120,000,000
      covered by card    18.8%   30,000,000  2,000 ms  15,000 px
      covered by price    6.3%   10,000,000  2,000 ms   5,000 px
      total             100.0%  160,000,000

    """
  with_tool(() => {
    expect run_command("--group", input: scene_json(elements)) == CommandResult { stdout: expected }
  })
}

test "a page that's all inside one fixed wrapper gets no groups" with scenarios {
  elements = """
    \{"name": "app", "width": 1000, "height": 600, "fixed": true, "transparent": true},
    \{"name": "sale", "width": 1000, "height": 200, "parent": "app", "banner": true},
    \{"name": "header", "width": 1000, "height": 120, "parent": "app", "sticky_top": 0,
     "transparent": true},
    \{"name": "logo", "width": 200, "height": 120, "parent": "header"},
    \{"name": "menu", "x": 200, "width": 800, "height": 120, "parent": "header"},
    \{"name": "chat", "x": 900, "y": 150, "width": 100, "height": 100, "parent": "app",
     "fixed": true}
    """
  expected = """
    Replayed 0 events over 2,000 ms.
    A showing qualifies if it stays above 50% visible for 1,000 ms.

    sale: never above the threshold
                        share     pixel-ms       for    at most
      visible           37.5%  150,000,000
      covered by menu   48.0%  192,000,000  2,000 ms  96,000 px
      covered by logo   12.0%   48,000,000  2,000 ms  24,000 px
      covered by chat    2.5%   10,000,000  2,000 ms   5,000 px
      total            100.0%  400,000,000

    Without app: 1 banner rescued, 2,000 ms gained
      sale: 100.0% visible (was 37.5%), 2,000 ms qualifying (was 0 ms), rescued
        0 to 2,000 ms (2,000 ms)

    Without header: 1 banner rescued, 2,000 ms gained
      sale: 97.5% visible (was 37.5%), 2,000 ms qualifying (was 0 ms), rescued
        0 to 2,000 ms (2,000 ms)

    Without all of these: 1 banner rescued, 2,000 ms gained
      sale: 100.0% visible (was 37.5%), 2,000 ms qualifying (was 0 ms), rescued
        0 to 2,000 ms (2,000 ms)

    """
  with_tool(() => {
    expect run_command("--group --suspects --without header", input: scene_json(elements))
      == CommandResult { stdout: expected }
  })
}

test "a banner's sticky part gives its name to a fixed element that covers another banner"
    with scenarios {
  elements = """
    \{"name": "ad", "width": 1000, "height": 400, "z": 0, "banner": true},
    \{"name": "offer", "width": 400, "height": 200, "parent": "ad", "fixed": true, "banner": true},
    \{"name": "caption", "width": 1000, "height": 100, "parent": "ad", "sticky_top": 0},
    \{"name": "tip", "x": 300, "y": 150, "width": 200, "height": 100, "parent": "caption",
     "fixed": true}
    """
  expected = """
    Replayed 0 events over 2,000 ms.
    A showing qualifies if it stays above 50% visible for 1,000 ms.

    ad: 1 qualifying showing, 2,000 ms in all
      0 to 2,000 ms (2,000 ms)
                         share     pixel-ms       for    at most
      visible            76.3%  610,000,000
      covered by offer   18.8%  150,000,000  2,000 ms  75,000 px
      covered by tip      5.0%   40,000,000  2,000 ms  20,000 px
      total             100.0%  800,000,000

    offer: 1 qualifying showing, 2,000 ms in all
      0 to 2,000 ms (2,000 ms)
                           share     pixel-ms       for   at most
      visible              93.8%  150,000,000
      covered by caption    6.3%   10,000,000  2,000 ms  5,000 px
      total               100.0%  160,000,000

    """
  with_tool(() => {
    expect run_command("--group", input: scene_json(elements)) == CommandResult { stdout: expected }
  })
}
