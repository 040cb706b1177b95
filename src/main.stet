// bannertime [--events] [--group] [--without NAME]... [--suspects] [SCENE]
//
// Reads a scene, replays it and prints the report. Only this module uses ports.
import cli
import io
import system
import ./replay { Plan }
import ./report
import ./scene
import ./suspects
import ./trial

// Replays a scene of page rectangles, and reports how long each banner showed and what hid it.
// It can then replay the scene without some suspects, and rank them by what the banners would gain.
// For example: bannertime --suspects --without carousel shop.json
data Options {
  file: cli.FileOrDash?,  // a JSON file, or else standard input
  events: Bool,           // first list what was visible after every event
  // charge each outermost fixed or sticky element, with all that's inside it, as one cover
  group: Bool,
  // say what the banners would gain if this element and its contents hid nothing
  without: List<cli.AnyText>,
  // do the same for each fixed or sticky element that isn't inside another such element
  suspects: Bool,
}

Options is cli.Cli { file as "SCENE", without as "--without NAME" }

table Trouble   | exit_code: u8 {
  invalid_scene | 1
  unreadable    | 2
  unknown_name  | 2
  output_lost   | 3
}

fn complain(trouble: Trouble, message: Str) -> u8 {
  io.report(trouble.exit_code, "bannertime: {system.unquoted_line(message)}")
}

fn read_input(file: cli.FileOrDash?) -> List<u8> {
  reader = io.reader_or_stdin(file?.path())
  reader.read_all()
}

fn main() -> u8 {
  // A scene that's refused never gives a report, or the exit code of one.
  claim before io.with_stdout(_) { scene.read returned _ }
  claim if scene.read failed _ { result == 1 }

  // Nor does an unknown suspect.
  claim before io.with_stdout(_) { suspects.choose returned _ }
  claim if suspects.choose failed _ { result == 2 }

  options = cli.read<Options>("bannertime") catch e { return cli.report(e) }
  source = read_input(options.file) catch e { return complain(:unreadable, "{e}") }
  script = scene.read(source) catch e { return complain(:invalid_scene, "{e.place}: {e.reason}") }
  names = options.without.map(name => name.text())
  chosen = suspects.choose(script.page, names, options.suspects) catch e {
    return complain(:unknown_name, "--without: \"{e.name}\" isn't one of the scene's elements")
  }

  plan = Plan { suspects: chosen, is_grouped: options.group, measures_all: options.events }
  io.with_stdout(print => {
    outcomes = replay.run(script, plan, (event, measurements) => {
      if options.events { print(report.step(script.page, event, measurements)) }
    })

    print(report.summary(script, outcomes))
    if options.suspects or not names.is_empty() {
      print(report.sections(script.page, trial.investigate(script, outcomes, plan.suspects)))
    }
  }) catch e {
    return complain(:output_lost, "the report is incomplete: {e}")
  }

  0
}
