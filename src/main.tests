// These tests run the real main on a simulated machine. They try its input, its failures and its
// agreement with the model. Scenes whose answers are written out are in cases/, by topic.
import tasks
import server/scenarios { CommandResult, run_command, start_command }
import ./cases/scenes { scene_json, scrolls, tiny, tiny_ad }
import ./model { World }
import ./model_report

const shop_json: [u8] = embed "../examples/shop.json"
const shop_report: [u8] = embed "../examples/shop.txt"

pub fn with_tool(steps: fn()) {
  scenarios.run(main, autostart: false, files: [("shop.json", shop_json.utf8_lossy())], steps)
}

test "the example, from a file or from standard input" with scenarios {
  with_tool(() => {
    expected = CommandResult { stdout: shop_report.utf8_lossy() }
    expect run_command("shop.json") == expected
    expect run_command("", input: shop_json.utf8_lossy()) == expected
    expect run_command("-", input: shop_json.utf8_lossy()) == expected
  })
}

test "all that's printed agrees with the model" (seed: u64) with scenarios {
  world = World(seed)
  expected = model_report.report(world)
  with_tool(() => {
    expect run_command("", input: world.json()) == CommandResult { stdout: expected }
    expect run_command("--events", input: world.json())
      == CommandResult { stdout: model_report.listing(world) + expected }
  })
}

test "the sections agree with the model, and leave the rest as it was" (seed: u64, choice: u64)
    with scenarios {
  world = World(seed)
  named = world.pick_suspects(choice)
  naming = named.map(id => "--without {model.name_of(id)}").join(" ")
  usual = model_report.report(world)
  with_tool(() => {
    after_named: Text = if named.is_empty() { "" } else { model_report.sections(world, named) }
    expect run_command(naming, input: world.json()) == CommandResult { stdout: usual + after_named }

    after_all = model_report.sections(world, named + world.outermost_pinned())
    expect run_command("--events --suspects {naming}", input: world.json())
      == CommandResult { stdout: model_report.listing(world) + usual + after_all }
  })
}

test "--group agrees with the model, and leaves the sections as they were" (seed: u64)
    with scenarios {
  world = World(seed)
  grouped = World { ..world, grouped: true }
  expected = model_report.report(grouped)
  sections = model_report.sections(world, world.outermost_pinned())
  with_tool(() => {
    expect run_command("--group", input: world.json()) == CommandResult { stdout: expected }
    expect run_command("--suspects --group --events", input: world.json())
      == CommandResult { stdout: model_report.listing(grouped) + expected + sections }
  })
}

test "a failure prints its reason, and no report" with scenarios {
  with_tool(() => {
    expect run_command(
      "",
      input: scene_json(tiny_ad, scrolls([(21, 0)]), end_ms: 20, setting: tiny),
    ) == CommandResult { exit_code: 1, stderr: "bannertime: events[0]: it's later than end_ms\n" }
    expect run_command("x")
      == CommandResult { exit_code: 2, stderr: "bannertime: \"x\": no such file or folder\n" }
    expect run_command("--nonsense").exit_code == 2
    expect run_command("--help").stdout.contains("usage")
  })
}

// Changes one byte of the example, or truncates it there.
test "damaged input gives a report or a refusal, and never a panic or a hang" (
  position: u16,
  new_byte: u8?,
) {
  var input = copy shop_json
  index = Int(position) % input.size
  if new_byte is some(byte) { input[index] = byte } else { input.truncate(index) }
  _ = tasks.isolated(limits: tasks.Limits { cpu: :total(1s), memory: 1 << 28 }, () => {
    script = scene.read(input) catch _ { return 0 }
    report.summary(script, replay.outcomes_of(script)).size
  })
}

test "a reader that goes away ends the tool with 141" with scenarios {
  with_tool(() => {
    process = start_command("shop.json")
    process.close_output()
    expect process.wait_for_exit(1m) == 141
  })
}
