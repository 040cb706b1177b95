// The text that the command should print for a generated scene, worked out from the model's pixels.
// It shares no code with the program.
import ./model { World, area, name_of, visible }

// What --events prints before the report.
pub fn listing(world: World) -> Text {
  var text = ""
  for done in 0..=world.steps.size {
    if world.steps.get(done - 1) is some(step) {
      values = step.values().map(((name, n)) => "{name} {n}").join(", ")
      text.add("At {step.at_ms} ms, {step.verb.name} {name_of(step.part)} to {values}\n")
    } else {
      text.add("At the start\n")
    }

    for banner in world.banners() {
      counts = model.fates(world.after(done), banner)
      text.add("  {name_of(banner)}: {visible(counts)} of {area(counts)} px visible")
      if area(counts) > 0 { text.add(" ({percent(visible(counts), area(counts))})") }
      for fate, pixels in world.charged(banner, counts) { text.add("; {pixels} {wording(fate)}") }
      text.add("\n")
    }

    text.add("\n")
  }

  text
}

pub fn report(world: World) -> Text {
  var threshold = "{world.threshold / 100}"
  if world.threshold % 100 > 0 { threshold.add(".{world.threshold / 10 % 10}") }
  if world.threshold % 10 > 0 { threshold.add("{world.threshold % 10}") }

  count = world.steps.size
  var text = "Replayed {count} event{if count == 1 { "" } else { "s" }} over {world.end_ms} ms.\n"
  text.add("A showing qualifies if it stays above {threshold}% visible for {world.for_ms} ms.\n")
  for banner in world.banners() {
    film = world.film(banner)
    text.add("\n{name_of(banner)}: {showings(world, film)}{charges(world, banner, film)}")
  }

  text
}

fn showings(world: World, film: [Map<Text, Int>]) -> Text {
  long = world.qualifying(film)
  short = world.showings(film).filter(showing => not long.has(showing))
  total = long.sum(((from, to)) => to - from)
  var text: Text = match (long.size, short.size) {
    (0, 0) => "never above the threshold\n"
    (0, _) => "no qualifying showing\n"
    (1, _) => "1 qualifying showing, {total} ms in all\n"
    (count, _) => "{count} qualifying showings, {total} ms in all\n"
  }

  for (from, to) in long { text.add("  {from} to {to} ms ({to - from} ms)\n") }

  longest = short.first_where(one => short.all(other => other.1 - other.0 <= one.1 - one.0))
  if longest is some((from, to)) {
    text.add(match short.size {
      1 => "  1 showing was too short:"
      count => "  {count} showings were too short. The longest:"
    })

    text.add(" {from} to {to} ms ({to - from} ms)\n")
  }

  text
}

fn charges(world: World, banner: Int, film: [Map<Text, Int>]) -> Text {
  total = film.sum(area)
  if total == 0 { return "  It had no area, or no time passed.\n" }

  // Each culprit's pixels in the milliseconds when it hid any, in the order that they first did.
  var culprits = Map<Text, List<Int>>()
  for counts in film {
    for fate, pixels in world.charged(banner, counts) {
      culprits.get_or_insert(fate, []).push(pixels)
    }
  }

  var rows = List<[Text; 5]>()
  rows.push(["", "share", "pixel-ms", "for", "at most"])
  rows.push(["visible", percent(film.sum(visible), total), film.sum(visible).with_commas(), "", ""])
  for owed in reverse 1..=total {
    for fate, pixels in culprits {
      if pixels.sum() != owed { continue }
      peak = pixels.max() else panic("it hid something")
      rows.push([
        wording(fate),
        percent(owed, total),
        owed.with_commas(),
        "{pixels.size} ms",
        "{peak} px",
      ])
    }
  }

  rows.push(["total", "100.0%", total.with_commas(), "", ""])
  lined_up(rows)
}

data Section { rescued: Int = 0, ms: Int = 0, pixel_ms: Int = 0, text: Text = "" }

// What follows the report. The suspects may be in any order, and repeated.
pub fn sections(world: World, suspects: [Int]) -> Text {
  var left = List<Section>()
  for id in 1..world.parts.size {
    if suspects.has(id) { left.push(section(world, name_of(id), [id])) }
  }

  if left.is_empty() { return "\nNo suspects.\n" }

  last: Text = if left.size > 1 { section(world, "all of these", suspects).text } else { "" }
  var text = ""
  while not left.is_empty() {
    var best = 0
    for at, other in left {
      if beats(other, left[best]) { best = at }
    }

    text.add(left.remove(best).text)
  }

  text + last
}

fn beats(a: Section, b: Section) -> Bool {
  if a.rescued != b.rescued { return a.rescued > b.rescued }
  if a.ms != b.ms { return a.ms > b.ms }
  a.pixel_ms > b.pixel_ms
}

fn section(world: World, title: Str, suspects: [Int]) -> Section {
  var sum = Section {}, lines = ""
  for banner in world.banners() {
    (real, tried) = (world.film(banner), world.without(suspects).film(banner))
    (had, has) = (world.qualifying(real), world.qualifying(tried))
    (had_ms, has_ms) = (had.sum(((from, to)) => to - from), has.sum(((from, to)) => to - from))
    is_rescued = had.is_empty() and not has.is_empty()
    if is_rescued { sum.rescued += 1 }
    sum.ms += has_ms - had_ms
    sum.pixel_ms += tried.sum(visible) - real.sum(visible)
    if tried.sum(visible) == real.sum(visible) { continue }

    lines.add("  {name_of(banner)}: {percent(tried.sum(visible), tried.sum(area))} visible ")
    lines.add("(was {percent(real.sum(visible), real.sum(area))}), {has_ms} ms qualifying ")
    lines.add("(was {had_ms} ms){if is_rescued { ", rescued" } else { "" }}\n")
    for (from, to) in has {
      if not had.has((from, to)) { lines.add("    {from} to {to} ms ({to - from} ms)\n") }
    }
  }

  banners = "{sum.rescued} banner{if sum.rescued == 1 { "" } else { "s" }}"
  verdict: Text = if lines.is_empty() {
    "no change"
  } else {
    "{banners} rescued, {sum.ms} ms gained"
  }

  Section { ..sum, text: "\nWithout {title}: {verdict}\n{lines}" }
}

fn lined_up(rows: [[Text; 5]]) -> Text {
  var text = ""
  for row in rows {
    var line = ""
    for column, cell in row {
      width = rows.map(each => each[column].size).max() else panic("there's a row")
      line.add("  {if column == 0 { cell.pad_end(width) } else { cell.pad_start(width) }}")
    }

    text.add("{line.trim_end()}\n")
  }

  text
}

fn wording(fate: Str) -> Text {
  if fate == "clip viewport" { return "off screen" }
  fate.replace("clip ", "clipped by ").replace("cover ", "covered by ")
}

// Counts up to the nearest tenth of a percent. A half goes up.
fn percent(part: Int, whole: Int) -> Text {
  var tenths = 0
  while (2 * tenths + 1) * whole <= 2000 * part { tenths += 1 }

  if tenths == 0 and part != 0 { return "<0.1%" }
  if tenths == 1000 and part != whole { return ">99.9%" }
  "{tenths / 10}.{tenths % 10}%"
}
