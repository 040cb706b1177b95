// These tests run the real main on a simulated machine.
import tasks
import server/scenarios { CommandResult, run_command, start_command }
import ./model { World }
import ./model_report

const shop_json: [u8] = embed "../examples/shop.json"
const shop_report: [u8] = embed "../examples/shop.txt"

fn with_tool(steps: fn()) {
  scenarios.run(main, autostart: false, files: [("shop.json", shop_json.utf8_lossy())], steps)
}

// A scene with one banner, 10 pixels high, that has to be above 12.5% for 5 ms.
fn one_banner(width: Int, events: Str, end_ms: Int) -> Text {
  """
    \{"viewport": \{"width": 10, "height": 10}, "rule": \{"above_percent": 12.5, "for_ms": 5},
     "elements": [\{"name": "ad", "width": {width}, "height": 10, "banner": true}],
     "events": [{events}], "end_ms": {end_ms}}
    """
}

fn scrolls(steps: [(Int, Int)]) -> Text {
  steps.map(((at_ms, y)) => "\{\"at_ms\": {at_ms}, \"do\": \"scroll\", \"y\": {y}}").join(",")
}

test "the example, from a file or from standard input" with scenarios {
  with_tool(() => {
    expected = CommandResult { stdout: shop_report.utf8_lossy() }
    expect run_command("shop.json") == expected
    expect run_command("", input: shop_json.utf8_lossy()) == expected
    expect run_command("-", input: shop_json.utf8_lossy()) == expected
  })
}

test "all that's printed agrees with the model" (seed: u64) with scenarios {
  world = World(seed)
  expected = model_report.report(world)
  with_tool(() => {
    expect run_command("", input: world.json()) == CommandResult { stdout: expected }
    expect run_command("--events", input: world.json())
      == CommandResult { stdout: model_report.listing(world) + expected }
  })
}

test "--events lists every event, even one that's undone at once, before the report"
    with scenarios {
  events = """
    \{"at_ms": 3, "do": "move", "element": "ad", "x": 5, "y": -2},
    \{"at_ms": 3, "do": "resize", "element": "ad", "width": 0},
    \{"at_ms": 9, "do": "scroll", "y": 4}
    """
  listing = """
    At the start
      ad: 100 of 100 px visible (100.0%)

    At 3 ms, move ad to x 5, y -2
      ad: 40 of 100 px visible (40.0%); 60 off screen

    At 3 ms, resize ad to width 0
      ad: 0 of 0 px visible

    At 9 ms, scroll viewport to y 4
      ad: 0 of 0 px visible


    """
  input = one_banner(10, events, 9)
  with_tool(() => {
    summary = run_command("", input: input).stdout
    expect run_command("--events", input: input) == CommandResult { stdout: listing + summary }
  })
}

test "several showings, some of them too short" with scenarios {
  events = scrolls([(5, 10), (6, 0), (8, 9), (9, 8), (13, 10), (14, 0)])
  with_tool(() => {
    expect run_command("", input: one_banner(10, events, 20)).stdout == """
      Replayed 6 events over 20 ms.
      A showing qualifies if it stays above 12.5% visible for 5 ms.

      ad: 2 qualifying showings, 11 ms in all
        0 to 5 ms (5 ms)
        14 to 20 ms (6 ms)
        2 showings were too short. The longest: 9 to 13 ms (4 ms)
                     share  pixel-ms   for  at most
        visible      69.5%     1,390
        off screen   30.5%       610  7 ms   100 px
        total       100.0%     2,000

      """
  })
}

test "the longest of the short showings is named wherever it comes, or the first in a tie"
    with scenarios {
  // The three showings begin at 0, 10 and 20 ms.
  (ends, longest) = each(
    ([4, 13, 22], "0 to 4 ms (4 ms)"),
    ([2, 14, 23], "10 to 14 ms (4 ms)"),
    ([3, 12, 24], "20 to 24 ms (4 ms)"),
    ([1, 13, 23], "10 to 13 ms (3 ms)"),
  )
  events = scrolls([(ends[0], 10), (10, 0), (ends[1], 10), (20, 0), (ends[2], 10)])
  with_tool(() => {
    printed = run_command("", input: one_banner(10, events, 30)).stdout
    expect printed.lines()[4] == "  3 showings were too short. The longest: {longest}"
  })
}

test "a banner with no area, or a replay with no time, never shows" with scenarios {
  input = each(one_banner(0, "", 20), one_banner(10, "", 0))
  with_tool(() => {
    printed = run_command("", input: input).stdout
    expect printed.ends_with(
      "ad: never above the threshold\n  It had no area, or no time passed.\n"
    )
  })
}

// A banner, and then elements that are each 10 pixels square, with the given fields.
fn with_others(others: [Str], event: Str) -> Text {
  listed = others.map(fields => ", \{{fields}, \"width\": 10, \"height\": 10}").join("")
  one_banner(10, "\{\"at_ms\": 6, {event}}", 20).replace("true}]", "true}{listed}]")
}

test "README.md's ways to close a pop-up or a header work, and those it warns of don't"
    with scenarios {
  popup = `"name": "top", "fixed": true, "clips": true`
  child = `"name": "form", "parent": "top"`
  fixed_child = `"name": "form", "parent": "top", "fixed": true`
  header = `"name": "top", "sticky_top": 0`
  shrink = `"do": "resize", "element": "top", "height": 0`
  move_up = `"do": "move", "element": "top", "y": -10`
  (input, is_closed) = each(
    (with_others([popup, child], shrink), true),
    (with_others([popup, child], move_up), true),
    (with_others([popup, fixed_child], shrink), false),
    (with_others([popup, fixed_child], move_up), false),
    (with_others([header], shrink), true),
    (with_others([header], move_up), false),
  )
  verdict = if is_closed {
    "1 qualifying showing, 14 ms in all"
  } else {
    "never above the threshold"
  }

  with_tool(() => {
    expect run_command("", input: input).stdout.lines()[3] == "ad: {verdict}"
  })
}

test "a failure prints its reason, and no report" with scenarios {
  with_tool(() => {
    expect run_command("", input: one_banner(10, scrolls([(21, 0)]), 20))
      == CommandResult { exit_code: 1, stderr: "bannertime: events[0]: it's later than end_ms\n" }
    expect run_command("x")
      == CommandResult { exit_code: 2, stderr: "bannertime: \"x\": no such file or folder\n" }
    expect run_command("--nonsense").exit_code == 2
    expect run_command("--help").stdout.contains("usage")
  })
}

// Changes one byte of the example, or truncates it there.
test "damaged input gives a report or a refusal, and never a panic or a hang" (
  position: u16,
  new_byte: u8?,
) {
  var input = copy shop_json
  index = Int(position) % input.size
  if new_byte is some(byte) { input[index] = byte } else { input.truncate(index) }
  _ = tasks.isolated(limits: tasks.Limits { cpu: :total(1s), memory: 1 << 28 }, () => {
    script = scene.read(input) catch _ { return 0 }
    report.summary(script, replay.run(script, (_, _) => {})).size
  })
}

test "a reader that goes away ends the tool with 141" with scenarios {
  with_tool(() => {
    process = start_command("shop.json")
    process.close_output()
    expect process.wait_for_exit(1m) == 141
  })
}

// Two seconds on a screen of 1,000 by 600, where a banner has to be above 50% for one of them.
fn shop_page(elements: Str, events: Str = "") -> Text {
  """
    \{"viewport": \{"width": 1000, "height": 600}, "rule": \{"above_percent": 50, "for_ms": 1000},
     "elements": [{elements}], "events": [{events}], "end_ms": 2000}
    """
}

test "a fixed dialog inside a banner interrupts its showing" with scenarios {
  elements = """
    \{"name": "sale", "x": 100, "y": 100, "width": 800, "height": 200, "banner": true},
    \{"name": "photo", "width": 400, "height": 200, "parent": "sale"},
    \{"name": "terms", "width": 0, "height": 0, "parent": "sale", "fixed": true}
    """
  events = """
    \{"at_ms": 600, "do": "resize", "element": "terms", "width": 1000, "height": 600},
    \{"at_ms": 1400, "do": "resize", "element": "terms", "width": 0, "height": 0}
    """
  expected = """
    Replayed 2 events over 2,000 ms.
    A showing qualifies if it stays above 50% visible for 1,000 ms.

    sale: no qualifying showing
      2 showings were too short. The longest: 0 to 600 ms (600 ms)
                         share     pixel-ms     for     at most
      visible            60.0%  192,000,000
      covered by terms   40.0%  128,000,000  800 ms  160,000 px
      total             100.0%  320,000,000

    """
  with_tool(() => {
    expect run_command("", input: shop_page(elements, events)) == CommandResult { stdout: expected }
  })
}
