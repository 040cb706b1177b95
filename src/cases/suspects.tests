// What --without and --suspects add to the report.
import server/scenarios { CommandResult, run_command }
import ../main { with_tool }
import ./scenes { scene_json, scrolls, tiny, tiny_ad }

const badged_sale = """
  \{"name": "sale", "x": 100, "y": 100, "width": 400, "height": 200, "banner": true},
  \{"name": "badge", "x": 100, "y": 100, "width": 100, "height": 100}
  """

test "an unknown suspect is refused, but only after a mistake in the scene" with scenarios {
  (options, name) = each(
    ("--events --without badge --without headr", "headr"),
    ("--without viewport", "viewport"),
    ("--without Badge --without also-unknown", "Badge"),
    ("--without ''", ""),
  )
  message = "bannertime: --without: \"{name}\" isn't one of the scene's elements\n"
  with_tool(() => {
    expect run_command(options, input: scene_json(badged_sale))
      == CommandResult { exit_code: 2, stderr: message }
    expect run_command(
      options,
      input: scene_json(tiny_ad, scrolls([(21, 0)]), end_ms: 20, setting: tiny),
    ) == CommandResult { exit_code: 1, stderr: "bannertime: events[0]: it's later than end_ms\n" }
  })
}

test "--events lists nothing of a scene with a mistake, even beside an unknown suspect"
    with scenarios {
  elements = """
    \{"name": "sale", "width": 400, "height": 200, "banner": true}
    """
  events = """
    \{"at_ms": 2001, "do": "scroll", "y": 10}
    """
  message = "bannertime: events[0]: it's later than end_ms\n"
  with_tool(() => {
    expect run_command("--events --without headr", input: scene_json(elements, events))
      == CommandResult { exit_code: 1, stderr: message }
  })
}

test "any name that an element can have can be a suspect's" with scenarios {
  name = each("-badge", "--events", "badge ", "a,b=c", "größe")
  input = scene_json(badged_sale.replace("badge", name))
  with_tool(() => {
    expect run_command("--without '{name}'", input: input).stdout.contains(
      "\nWithout {name}: 0 banners rescued, 0 ms gained\n  sale: 100.0% visible (was 87.5%)"
    )
  })
}

test "--suspects says so if it finds none, unless one was named" with scenarios {
  summary = """
    Replayed 0 events over 2,000 ms.
    A showing qualifies if it stays above 50% visible for 1,000 ms.

    sale: 1 qualifying showing, 2,000 ms in all
      0 to 2,000 ms (2,000 ms)
                         share     pixel-ms       for    at most
      visible            87.5%  140,000,000
      covered by badge   12.5%   20,000,000  2,000 ms  10,000 px
      total             100.0%  160,000,000

    """
  input = scene_json(badged_sale)
  with_tool(() => {
    expect run_command("--suspects", input: input)
      == CommandResult { stdout: summary + "\nNo suspects.\n" }
    expect run_command("--suspects --without sale", input: input)
      == CommandResult { stdout: summary + "\nWithout sale: no change\n" }
  })
}

test "both options add up, and a gain too small to read is still listed" with scenarios {
  elements = """
    \{"name": "sale", "width": 1000, "height": 500, "banner": true},
    \{"name": "dot", "width": 1, "height": 1, "fixed": true, "z": 1},
    \{"name": "bar", "y": 400, "width": 1000, "height": 100, "fixed": true, "z": 1},
    \{"name": "tabs", "width": 1000, "height": 20, "parent": "bar", "sticky_top": 0},
    \{"name": "badge", "x": 900, "width": 100, "height": 100}
    """
  expected = """
    Replayed 0 events over 2,000 ms.
    A showing qualifies if it stays above 50% visible for 1,000 ms.

    sale: 1 qualifying showing, 2,000 ms in all
      0 to 2,000 ms (2,000 ms)
                         share       pixel-ms       for    at most
      visible            78.0%    779,998,000
      covered by bar     16.0%    160,000,000  2,000 ms  80,000 px
      covered by tabs     4.0%     40,000,000  2,000 ms  20,000 px
      covered by badge    2.0%     20,000,000  2,000 ms  10,000 px
      covered by dot     <0.1%          2,000  2,000 ms       1 px
      total             100.0%  1,000,000,000

    Without bar: 0 banners rescued, 0 ms gained
      sale: 98.0% visible (was 78.0%), 2,000 ms qualifying (was 2,000 ms)

    Without badge: 0 banners rescued, 0 ms gained
      sale: 80.0% visible (was 78.0%), 2,000 ms qualifying (was 2,000 ms)

    Without dot: 0 banners rescued, 0 ms gained
      sale: 78.0% visible (was 78.0%), 2,000 ms qualifying (was 2,000 ms)

    Without all of these: 0 banners rescued, 0 ms gained
      sale: 100.0% visible (was 78.0%), 2,000 ms qualifying (was 2,000 ms)

    """
  with_tool(() => {
    expect run_command("--suspects --without badge --without bar", input: scene_json(elements))
      == CommandResult { stdout: expected }
  })
}

test "a name given twice counts once, and showings that join are listed whole" with scenarios {
  elements = """
    \{"name": "sale", "x": 100, "y": 100, "width": 400, "height": 200, "banner": true},
    \{"name": "pop-up", "x": 100, "y": 100, "width": 0, "height": 200, "fixed": true, "z": 1}
    """
  events = """
    \{"at_ms": 1000, "do": "resize", "element": "pop-up", "width": 400},
    \{"at_ms": 1500, "do": "resize", "element": "pop-up", "width": 0},
    \{"at_ms": 3000, "do": "scroll", "y": 400},
    \{"at_ms": 3500, "do": "scroll", "y": 0}
    """
  expected = """
    At the start
      sale: 80,000 of 80,000 px visible (100.0%)

    At 1,000 ms, resize pop-up to width 400
      sale: 0 of 80,000 px visible (0.0%); 80,000 covered by pop-up

    At 1,500 ms, resize pop-up to width 0
      sale: 80,000 of 80,000 px visible (100.0%)

    At 3,000 ms, scroll viewport to y 400
      sale: 0 of 80,000 px visible (0.0%); 80,000 off screen

    At 3,500 ms, scroll viewport to y 0
      sale: 80,000 of 80,000 px visible (100.0%)

    Replayed 4 events over 5,000 ms.
    A showing qualifies if it stays above 50% visible for 1,000 ms.

    sale: 3 qualifying showings, 4,000 ms in all
      0 to 1,000 ms (1,000 ms)
      1,500 to 3,000 ms (1,500 ms)
      3,500 to 5,000 ms (1,500 ms)
                          share     pixel-ms     for    at most
      visible             80.0%  320,000,000
      covered by pop-up   10.0%   40,000,000  500 ms  80,000 px
      off screen          10.0%   40,000,000  500 ms  80,000 px
      total              100.0%  400,000,000

    Without pop-up: 0 banners rescued, 500 ms gained
      sale: 90.0% visible (was 80.0%), 4,500 ms qualifying (was 4,000 ms)
        0 to 3,000 ms (3,000 ms)

    """
  with_tool(() => {
    expect run_command(
      "--events --without pop-up --without pop-up",
      input: scene_json(elements, events, end_ms: 5000),
    ) == CommandResult { stdout: expected }
  })
}

test "two covers of the same pixels gain nothing apart, and much together" with scenarios {
  elements = """
    \{"name": "sale", "x": 100, "y": 100, "width": 400, "height": 200, "banner": true},
    \{"name": "under", "width": 1000, "height": 600, "fixed": true, "z": 1},
    \{"name": "over", "width": 1000, "height": 600, "fixed": true, "z": 2}
    """
  expected = """
    Replayed 0 events over 2,000 ms.
    A showing qualifies if it stays above 50% visible for 1,000 ms.

    sale: never above the threshold
                        share     pixel-ms       for    at most
      visible            0.0%            0
      covered by over  100.0%  160,000,000  2,000 ms  80,000 px
      total            100.0%  160,000,000

    Without under: no change

    Without over: no change

    Without all of these: 1 banner rescued, 2,000 ms gained
      sale: 100.0% visible (was 0.0%), 2,000 ms qualifying (was 0 ms), rescued
        0 to 2,000 ms (2,000 ms)

    """
  with_tool(() => {
    expect run_command("--without over --without under", input: scene_json(elements))
      == CommandResult { stdout: expected }
  })
}

test "a suspect still clips, and may be a banner or hold one" with scenarios {
  elements = """
    \{"name": "carousel", "width": 300, "height": 200, "clips": true},
    \{"name": "boots", "width": 400, "height": 200, "parent": "carousel", "banner": true},
    \{"name": "arrow", "width": 50, "height": 200, "parent": "carousel", "z": 5},
    \{"name": "terms", "x": 50, "width": 100, "height": 200, "parent": "boots", "fixed": true}
    """
  expected = """
    Replayed 0 events over 2,000 ms.
    A showing qualifies if it stays above 50% visible for 1,000 ms.

    boots: never above the threshold
                            share     pixel-ms       for    at most
      visible               37.5%   60,000,000
      clipped by carousel   25.0%   40,000,000  2,000 ms  20,000 px
      covered by terms      25.0%   40,000,000  2,000 ms  20,000 px
      covered by arrow      12.5%   20,000,000  2,000 ms  10,000 px
      total                100.0%  160,000,000

    Without carousel: 1 banner rescued, 2,000 ms gained
      boots: 75.0% visible (was 37.5%), 2,000 ms qualifying (was 0 ms), rescued
        0 to 2,000 ms (2,000 ms)

    Without boots: 1 banner rescued, 2,000 ms gained
      boots: 62.5% visible (was 37.5%), 2,000 ms qualifying (was 0 ms), rescued
        0 to 2,000 ms (2,000 ms)

    Without all of these: 1 banner rescued, 2,000 ms gained
      boots: 75.0% visible (was 37.5%), 2,000 ms qualifying (was 0 ms), rescued
        0 to 2,000 ms (2,000 ms)

    """
  with_tool(() => {
    expect run_command("--without boots --without carousel", input: scene_json(elements))
      == CommandResult { stdout: expected }
  })
}

test "sections go by banners rescued, then time, then pixels, and then the scene's order"
    with scenarios {
  // Each cover wins by one measure, and loses by all the later ones.
  elements = """
    \{"name": "tiny", "width": 10, "height": 10, "banner": true},
    \{"name": "small", "x": 100, "width": 100, "height": 100, "banner": true},
    \{"name": "large", "y": 200, "width": 1000, "height": 400, "banner": true},
    \{"name": "tie-b", "y": 200, "width": 10, "height": 10},
    \{"name": "tie-a", "y": 300, "width": 10, "height": 10},
    \{"name": "pixels", "x": 500, "y": 200, "width": 400, "height": 400},
    \{"name": "time", "x": 100, "width": 0, "height": 100},
    \{"name": "rescue", "width": 10, "height": 10}
    """
  events = """
    \{"at_ms": 1000, "do": "resize", "element": "time", "width": 100},
    \{"at_ms": 1500, "do": "move", "element": "tiny", "y": -10}
    """
  ranked: List<Text> = ["rescue", "time", "pixels", "tie-b", "tie-a"]
  options = each(ranked, ranked.reversed()).map(name => "--without {name}")
  with_tool(() => {
    printed =
      run_command(options.join(" "), input: scene_json(elements, events, end_ms: 5000)).stdout
    expect printed.lines().filter(line => line.starts_with("Without")) == [
      "Without rescue: 1 banner rescued, 1,500 ms gained",
      "Without time: 0 banners rescued, 4,000 ms gained",
      "Without pixels: 0 banners rescued, 0 ms gained",
      "Without tie-b: 0 banners rescued, 0 ms gained",
      "Without tie-a: 0 banners rescued, 0 ms gained",
      "Without all of these: 1 banner rescued, 5,500 ms gained",
    ]
  })
}

test "--suspects ranks a shop's header and pop-ups by what they cost" with scenarios {
  elements = """
    \{"name": "header", "width": 1000, "height": 120, "sticky_top": 0, "z": 10},
    \{"name": "logo", "x": 10, "y": 10, "width": 200, "height": 60, "parent": "header"},
    \{"name": "menu", "y": 80, "width": 1000, "height": 40, "parent": "header"},
    \{"name": "main", "y": 120, "width": 1000, "height": 3000, "transparent": true},
    \{"name": "hero", "x": 100, "y": 20, "width": 800, "height": 250, "parent": "main",
     "banner": true},
    \{"name": "boots", "x": 100, "y": 380, "width": 800, "height": 160, "parent": "main",
     "banner": true},
    \{"name": "coats", "x": 100, "y": 900, "width": 800, "height": 200, "parent": "main",
     "banner": true},
    \{"name": "cookies", "y": 480, "width": 1000, "height": 120, "fixed": true, "z": 50},
    \{"name": "newsletter", "width": 0, "height": 0, "fixed": true, "z": 100, "clips": true,
     "transparent": true},
    \{"name": "backdrop", "width": 1000, "height": 600, "parent": "newsletter"},
    \{"name": "dialog", "x": 300, "y": 150, "width": 400, "height": 300, "parent": "newsletter"},
    \{"name": "chat", "x": 920, "y": 520, "width": 60, "height": 60, "fixed": true, "z": 60}
    """
  events = """
    \{"at_ms": 800, "do": "resize", "element": "newsletter", "width": 1000, "height": 600},
    \{"at_ms": 4000, "do": "resize", "element": "newsletter", "width": 0, "height": 0},
    \{"at_ms": 4500, "do": "scroll", "y": 160},
    \{"at_ms": 5200, "do": "scroll", "y": 520},
    \{"at_ms": 7000, "do": "scroll", "y": 1000}
    """
  expected = """
    Replayed 5 events over 9,000 ms.
    A showing qualifies if it stays above 50% visible for 1,000 ms.

    hero: no qualifying showing
      2 showings were too short. The longest: 0 to 800 ms (800 ms)
                            share       pixel-ms       for     at most
      visible               17.9%    321,600,000
      off screen            42.8%    771,200,000  4,500 ms  200,000 px
      covered by backdrop   18.5%    332,800,000  3,200 ms  104,000 px
      covered by dialog     17.1%    307,200,000  3,200 ms   96,000 px
      covered by header      2.2%     40,180,000    700 ms   57,400 px
      covered by menu        1.2%     22,400,000    700 ms   32,000 px
      covered by logo        0.3%      4,620,000    700 ms    6,600 px
      total                100.0%  1,800,000,000

    boots: no qualifying showing
      1 showing was too short: 4,500 to 5,200 ms (700 ms)
                            share       pixel-ms       for     at most
      visible                9.3%    107,200,000
      off screen            43.5%    500,800,000  8,300 ms  128,000 px
      covered by backdrop   22.2%    256,000,000  3,200 ms   80,000 px
      covered by cookies    10.0%    115,200,000  2,000 ms   80,000 px
      covered by header      9.0%    103,320,000  1,800 ms   57,400 px
      covered by menu        5.0%     57,600,000  1,800 ms   32,000 px
      covered by logo        1.0%     11,880,000  1,800 ms    6,600 px
      total                100.0%  1,152,000,000

    coats: never above the threshold
                           share       pixel-ms       for     at most
      visible              11.1%    160,000,000
      off screen           67.8%    976,000,000  7,000 ms  160,000 px
      covered by cookies   10.0%    144,000,000  1,800 ms   80,000 px
      covered by header     5.9%     85,000,000  2,000 ms   42,500 px
      covered by menu       4.4%     64,000,000  2,000 ms   32,000 px
      covered by logo       0.8%     11,000,000  2,000 ms    5,500 px
      total               100.0%  1,440,000,000

    Without header: 3 banners rescued, 5,700 ms gained
      hero: 21.6% visible (was 17.9%), 1,200 ms qualifying (was 0 ms), rescued
        4,000 to 5,200 ms (1,200 ms)
      boots: 24.3% visible (was 9.3%), 2,500 ms qualifying (was 0 ms), rescued
        4,500 to 7,000 ms (2,500 ms)
      coats: 22.2% visible (was 11.1%), 2,000 ms qualifying (was 0 ms), rescued
        7,000 to 9,000 ms (2,000 ms)

    Without newsletter: 1 banner rescued, 4,500 ms gained
      hero: 53.4% visible (was 17.9%), 4,500 ms qualifying (was 0 ms), rescued
        0 to 4,500 ms (4,500 ms)

    Without cookies: 1 banner rescued, 1,200 ms gained
      boots: 19.3% visible (was 9.3%), 1,200 ms qualifying (was 0 ms), rescued
        4,000 to 5,200 ms (1,200 ms)
      coats: 21.1% visible (was 11.1%), 0 ms qualifying (was 0 ms)

    Without chat: no change

    Without all of these: 3 banners rescued, 14,200 ms gained
      hero: 57.2% visible (was 17.9%), 5,200 ms qualifying (was 0 ms), rescued
        0 to 5,200 ms (5,200 ms)
      boots: 56.5% visible (was 9.3%), 7,000 ms qualifying (was 0 ms), rescued
        0 to 7,000 ms (7,000 ms)
      coats: 32.2% visible (was 11.1%), 2,000 ms qualifying (was 0 ms), rescued
        7,000 to 9,000 ms (2,000 ms)

    """
  with_tool(() => {
    expect run_command("--suspects", input: scene_json(elements, events, end_ms: 9000))
      == CommandResult { stdout: expected }
  })
}

test "each sticky title in a feed gains only its own banner" with scenarios {
  elements = """
    \{"name": "header", "width": 1000, "height": 80, "sticky_top": 0, "z": 10},
    \{"name": "section1", "y": 80, "width": 1000, "height": 800, "transparent": true},
    \{"name": "title1", "width": 1000, "height": 60, "parent": "section1", "sticky_top": 80,
     "z": 5},
    \{"name": "promo1", "y": 60, "width": 1000, "height": 200, "parent": "section1",
     "banner": true},
    \{"name": "section2", "y": 880, "width": 1000, "height": 800, "transparent": true},
    \{"name": "title2", "width": 1000, "height": 60, "parent": "section2", "sticky_top": 80,
     "z": 5},
    \{"name": "promo2", "y": 60, "width": 1000, "height": 200, "parent": "section2",
     "banner": true},
    \{"name": "section3", "y": 1680, "width": 1000, "height": 800, "transparent": true},
    \{"name": "title3", "width": 1000, "height": 60, "parent": "section3", "sticky_top": 80,
     "z": 5},
    \{"name": "promo3", "y": 60, "width": 1000, "height": 200, "parent": "section3",
     "banner": true}
    """
  events = """
    \{"at_ms": 600, "do": "scroll", "y": 110},
    \{"at_ms": 1500, "do": "scroll", "y": 840},
    \{"at_ms": 2000, "do": "scroll", "y": 930},
    \{"at_ms": 3000, "do": "scroll", "y": 1500}
    """
  expected = """
    Replayed 4 events over 4,500 ms.
    A showing qualifies if it stays above 50% visible for 1,000 ms.

    promo1: no qualifying showing
      1 showing was too short: 0 to 600 ms (600 ms)
                          share     pixel-ms       for     at most
      visible             22.3%  201,000,000
      off screen          66.7%  600,000,000  3,000 ms  200,000 px
      covered by title1    6.0%   54,000,000    900 ms   60,000 px
      covered by header    5.0%   45,000,000    900 ms   50,000 px
      total              100.0%  900,000,000

    promo2: no qualifying showing
      1 showing was too short: 1,500 to 2,000 ms (500 ms)
                          share     pixel-ms       for     at most
      visible             16.7%  150,000,000
      off screen          66.7%  600,000,000  3,000 ms  200,000 px
      covered by title2    8.9%   80,000,000  1,500 ms   60,000 px
      covered by header    7.8%   70,000,000  1,000 ms   70,000 px
      total              100.0%  900,000,000

    promo3: 1 qualifying showing, 1,500 ms in all
      3,000 to 4,500 ms (1,500 ms)
                   share     pixel-ms       for     at most
      visible      33.3%  300,000,000
      off screen   66.7%  600,000,000  3,000 ms  200,000 px
      total       100.0%  900,000,000

    Without header: 2 banners rescued, 3,000 ms gained
      promo1: 27.3% visible (was 22.3%), 1,500 ms qualifying (was 0 ms), rescued
        0 to 1,500 ms (1,500 ms)
      promo2: 24.4% visible (was 16.7%), 1,500 ms qualifying (was 0 ms), rescued
        1,500 to 3,000 ms (1,500 ms)

    Without title2: 1 banner rescued, 1,500 ms gained
      promo2: 25.6% visible (was 16.7%), 1,500 ms qualifying (was 0 ms), rescued
        1,500 to 3,000 ms (1,500 ms)

    Without title1: 1 banner rescued, 1,500 ms gained
      promo1: 28.3% visible (was 22.3%), 1,500 ms qualifying (was 0 ms), rescued
        0 to 1,500 ms (1,500 ms)

    Without title3: no change

    Without all of these: 2 banners rescued, 3,000 ms gained
      promo1: 33.3% visible (was 22.3%), 1,500 ms qualifying (was 0 ms), rescued
        0 to 1,500 ms (1,500 ms)
      promo2: 33.3% visible (was 16.7%), 1,500 ms qualifying (was 0 ms), rescued
        1,500 to 3,000 ms (1,500 ms)

    """
  with_tool(() => {
    expect run_command("--suspects", input: scene_json(elements, events, end_ms: 4500))
      == CommandResult { stdout: expected }
  })
}

test "going without a pop-up that's open for no time changes nothing" with scenarios {
  elements = """
    \{"name": "sale", "width": 1000, "height": 500, "banner": true},
    \{"name": "pop-up", "width": 0, "height": 600, "fixed": true},
    \{"name": "dot", "width": 1, "height": 1}
    """
  events = """
    \{"at_ms": 600, "do": "resize", "element": "pop-up", "width": 1000},
    \{"at_ms": 600, "do": "resize", "element": "pop-up", "width": 0}
    """
  expected = """
    At the start
      sale: 499,999 of 500,000 px visible (>99.9%); 1 covered by dot

    At 600 ms, resize pop-up to width 1000
      sale: 0 of 500,000 px visible (0.0%); 500,000 covered by pop-up

    At 600 ms, resize pop-up to width 0
      sale: 499,999 of 500,000 px visible (>99.9%); 1 covered by dot

    Replayed 2 events over 1,200 ms.
    A showing qualifies if it stays above 50% visible for 1,000 ms.

    sale: 1 qualifying showing, 1,200 ms in all
      0 to 1,200 ms (1,200 ms)
                       share     pixel-ms       for  at most
      visible         >99.9%  599,998,800
      covered by dot   <0.1%        1,200  1,200 ms     1 px
      total           100.0%  600,000,000

    Without pop-up: no change

    """
  with_tool(() => {
    expect run_command("--events --suspects", input: scene_json(elements, events, end_ms: 1200))
      == CommandResult { stdout: expected }
  })
}
