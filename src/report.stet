// Puts the outcome of a replay into words.
import unicode
import ./frame { Culprit }
import ./ledger { Ledger }
import ./measurement { Measurement }
import ./outcome { Outcome }
import ./page { Page, viewport }
import ./scene { Event, Scene }
import ./showing { Showing, Stopwatch }
import ./trial { Findings, Gain, Trial }

pub fn summary(scene: Scene, outcomes: [Outcome]) -> Text {
  percent = scene.rule.above_percent.text().without_trailing_zeros()
  var text =
    "Replayed {scene.events.size.with_noun("event", "events")} over {duration(scene.end_ms)}.\n"
  text.add(
    "A showing qualifies if it stays above {percent}% visible for {duration(scene.rule.for_ms)}.\n"
  )
  for outcome in outcomes {
    text.add("\n{scene.page.elements[outcome.banner].name}: {showings(outcome.stopwatch)}")
    text.add(charges(scene.page, outcome.ledger))
  }

  text
}

fn showings(stopwatch: Stopwatch) -> Text {
  if stopwatch.showings.is_empty() { return "never above the threshold\n" }

  qualifying = stopwatch.qualifying()
  var text: Text = "no qualifying showing\n"
  if not qualifying.is_empty() {
    count = qualifying.size.with_noun("qualifying showing", "qualifying showings")
    text = "{count}, {duration(stopwatch.qualifying_ms())} in all\n"
  }

  for each in qualifying { text.add("  {interval(each)}\n") }

  short = stopwatch.too_short()
  if showing.longest(short) is some(longest) {
    count = short.size.with_noun("showing was too short:", "showings were too short. The longest:")
    text.add("  {count} {interval(longest)}\n")
  }

  text
}

fn interval(showing: Showing) -> Text {
  "{showing.from.with_commas()} to {duration(showing.to)} ({duration(showing.length())})"
}

// A table of where the banner's area went, with the worst culprit first.
fn charges(page: Page, ledger: Ledger) -> Text {
  if ledger.total == 0 { return "  It had no area, or no time passed.\n" }

  var rows = List<List<Text>>()
  rows.push(["", "share", "pixel-ms", "for", "at most"])
  rows.push(["visible", share(ledger.visible, ledger.total), ledger.visible.text().with_commas()])
  for entry in ledger.charges.entry_list().sorted_by(entry => -entry.value.pixel_ms) {
    charge = entry.value
    rows.push([
      blame(page, entry.key),
      share(charge.pixel_ms, ledger.total),
      charge.pixel_ms.text().with_commas(),
      duration(charge.ms),
      "{charge.peak.with_commas()} px",
    ])
  }

  rows.push(["total", share(ledger.total, ledger.total), ledger.total.text().with_commas()])
  aligned = unicode.format_table(rows, [:left, :right, :right, :right, :right])
  aligned.lines().map(line => "  {line}\n").join("")
}

// The sections that follow the summary, and say what the banners would gain without the suspects.
pub fn sections(page: Page, findings: Findings) -> Text {
  if findings.alone.is_empty() { return "\nNo suspects.\n" }

  var text = ""
  for solo in findings.alone {
    text.add("\nWithout {page.elements[solo.suspect].name}: {gains(page, solo.trial)}")
  }

  if findings.together is some(all) { text.add("\nWithout all of these: {gains(page, all)}") }
  text
}

fn gains(page: Page, tried: Trial) -> Text {
  if tried.gains.is_empty() { return "no change\n" }

  rescued = tried.rescued.with_noun("banner", "banners")
  var text = "{rescued} rescued, {tried.ms_gained.text().with_commas()} ms gained\n"
  for gain in tried.gains {
    text.add("  {page.elements[gain.banner].name}: {comparison(gain)}\n")
    for each in gain.new_showings { text.add("    {interval(each)}\n") }
  }

  text
}

fn comparison(gain: Gain) -> Text {
  (now, was) = (gain.now, gain.was)
  var text = "{share(now.visible, gain.total)} visible (was {share(was.visible, gain.total)}), "
  text.add("{duration(now.qualifying_ms)} qualifying (was {duration(was.qualifying_ms)})")
  if gain.is_rescued() { text.add(", rescued") }
  text
}

// What could be seen of each banner after an event, or at the start if there's none.
pub fn step(page: Page, event: Event?, measurements: [Measurement]) -> Text {
  var text: Text = if event is some(latest) { heading(page, latest) } else { "At the start\n" }
  for each in measurements {
    sight = each.view.sight
    text.add("  {page.elements[each.banner].name}: ")
    text.add("{sight.visible.with_commas()} of {sight.area.with_commas()} px visible")
    if sight.area > 0 { text.add(" ({share(sight.visible, sight.area)})") }
    for loss in each.view.losses {
      text.add("; {loss.pixels.with_commas()} {blame(page, loss.culprit)}")
    }

    text.add("\n")
  }

  text + "\n"
}

fn heading(page: Page, event: Event) -> Text {
  name = page.elements[event.element].name
  action = match event.change {
    :scroll(x, y) => "scroll {name} to {given([("x", x), ("y", y)])}"
    :move(x, y) => "move {name} to {given([("x", x), ("y", y)])}"
    :resize(width, height) => "resize {name} to {given([("width", width), ("height", height)])}"
  }

  "At {duration(event.at_ms)}, {action}\n"
}

fn given(fields: [(Str, Int?)]) -> Text {
  fields.filter_map(((label, value)) => value.map(number => "{label} {number}")).join(", ")
}

fn blame(page: Page, culprit: Culprit) -> Text {
  name = page.elements[culprit.element].name
  match culprit.effect {
    :clip if culprit.element == viewport => "off screen"
    :clip => "clipped by {name}"
    :cover => "covered by {name}"
  }
}

fn duration(ms: Int) -> Text { "{ms.with_commas()} ms" }

// A percentage to one place, which only reads 0 or 100 if that's exact.
fn share(part: i128, whole: i128) -> Text {
  require 0 <= part <= whole and whole > 0

  tenths = nearest_tenths(part, whole)
  if tenths == 0 and part > 0 { return "<0.1%" }
  if tenths == 1000 and part < whole { return ">99.9%" }
  "{tenths / 10}.{tenths % 10}%"
}

// A share in tenths of a percent.
fn nearest_tenths(part: i128, whole: i128) -> Int {
  require 0 <= part <= whole and whole > 0

  // It's within half a tenth of the exact share, and a half goes up.
  claim (2 * result - 1) * whole <= 2000 * part < (2 * result + 1) * whole

  Int((part * 1000).div_round(whole, :half_up) else panic("the whole isn't 0"))
}

expect share(0, 7) == "0.0%" and share(2, 3) == "66.7%" and share(7, 7) == "100.0%"
expect share(1, 5000) == "<0.1%" and share(4999, 5000) == ">99.9%"

// A half goes up, whether the digit before it is even or odd.
expect share(1, 16) == "6.3%" and share(3, 16) == "18.8%"
expect share(1, 2000) == "0.1%" and share(1, 2001) == "<0.1%" and share(1999, 2000) == ">99.9%"
