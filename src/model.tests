// A slow and obvious version of the rules, which looks at one pixel at a time. It shares no code
// with the program. Element 0 is the viewport.
import random

pub data Part {
  parent: Int = 0,
  x: Int = 0,
  y: Int = 0,
  width: Int,
  height: Int,
  scroll_x: Int = 0,
  scroll_y: Int = 0,
  z: Int? = none,
  fixed: Bool = false,
  sticky_top: Int? = none,
  clips: Bool = false,
  transparent: Bool = false,
  banner: Bool = false,
}

pub type Verb = scroll | move | resize
pub data Step { at_ms: Int, verb: Verb, part: Int, across: Int?, down: Int? }

pub data World {
  parts: List<Part>,
  steps: List<Step>,
  threshold: Int,  // in hundredths of a percent
  for_ms: Int,
  end_ms: Int,
  grouped: Bool = false,
}

// A crowded little page, where ties and shared edges are common. Some are deeply nested, with many
// fixed elements.
pub fn World.new(seed: u64) -> World {
  var rng = random.new(seed)
  var parts: List<Part> = [Part { width: 10, height: 10, clips: true, transparent: true }]
  is_nested = rng.below(3) == 0
  for id in 1..2 + rng.below(8) {
    anchor = rng.below(if is_nested { 3 } else { 5 })
    parts.push(Part {
      parent: if is_nested and id > 1 {
        1 + rng.below(id - 1)
      } else if rng.below(2) == 0 {
        0
      } else {
        rng.below(id)
      },
      x: rng.below(7) - 2,
      y: rng.below(7) - 2,
      width: rng.below(9),
      height: rng.below(9),
      z: if rng.below(2) == 0 { none } else { rng.below(4) - 1 },
      fixed: anchor == 0,
      sticky_top: if anchor == 1 { rng.below(4) - 1 } else { none },
      clips: rng.below(3) == 0,
      transparent: rng.below(4) == 0,
      banner: id == 1 or rng.below(2) == 0,
    })
  }

  var steps = List<Step>(), at_ms = 0
  for _ in 0..rng.below(30) {
    at_ms += rng.below(3)
    part = if rng.below(4) == 0 { 0 } else { rng.below(parts.size) }
    verb = Verb.all[rng.below(3)]
    if (verb is :scroll and not parts[part].clips) or (verb is :move and part == 0) { continue }
    low = if verb is :resize { 0 } else { -3 }
    left_out = rng.below(3)
    across: Int? = if left_out == 0 { none } else { low + rng.below(9) }
    down: Int? = if left_out == 1 { none } else { low + rng.below(9) }
    steps.push(Step { at_ms, verb, part, across, down })
  }

  world = World { parts, steps, threshold: 0, for_ms: rng.below(8), end_ms: at_ms + rng.below(4) }
  World { ..world, threshold: world.pick_threshold(edit rng) }
}

// A round threshold, any threshold, or one within a hundredth of a share that a banner really has.
fn World.pick_threshold(self, edit rng: random.Rng) -> Int {
  counts = fates(@after(rng.below(@steps.size + 1)), 1)
  reached = visible(counts) * 10_000 / max(area(counts), 1)
  match rng.below(3) {
    0 => 2500 * rng.below(4)
    1 => rng.below(10_000)
    else => (reached + rng.below(3) - 1).clamp(0, 9999)
  }
}

// The values that a step gives, with their names.
pub fn Step.values(self) -> List<(Text, Int)> {
  var values = List<(Text, Int)>()
  if @across is some(n) {
    values.push((if @verb is :resize { "width" } else { "x" }, n))
  }

  if @down is some(n) {
    values.push((if @verb is :resize { "height" } else { "y" }, n))
  }

  values
}

pub fn name_of(id: Int) -> Text {
  if id == 0 { "viewport" } else { "e{id}" }
}

pub fn World.json(self) -> Text {
  var elements = List<Text>()
  for id, p in @parts {
    if id == 0 { continue }
    sticky: Text = if p.sticky_top is some(top) { "{top}" } else { "null" }
    z: Text = if p.z is some(given) { "'z': {given}," } else { "" }
    elements.push("""
      \{'name': '{name_of(id)}', 'parent': '{name_of(p.parent)}', 'x': {p.x}, 'y': {p.y},
      'width': {p.width}, 'height': {p.height}, {z} 'fixed': {p.fixed}, 'clips': {p.clips},
      'sticky_top': {sticky}, 'transparent': {p.transparent}, 'banner': {p.banner}}
      """)
  }

  events = @steps.map(step => {
    values = step.values().map(((name, n)) => "'{name}': {n}").join(", ")
    """
      \{'at_ms': {step.at_ms}, 'do': '{step.verb.name}', 'element': '{name_of(step.part)}',
      {values}}
      """
  })

  text = """
    \{'viewport': \{'width': {@parts[0].width}, 'height': {@parts[0].height}}, 'end_ms': {@end_ms},
    'rule': \{'above_percent': {@threshold / 100}.{(@threshold % 100).zero_pad(2)}, 'for_ms': {@for_ms}},
    'elements': [{elements.join(",")}], 'events': [{events.join(",")}]}
    """
  text.replace("'", "\"")
}

// The page after its first `count` steps.
pub fn World.after(self, count: Int) -> List<Part> {
  var parts = copy @parts
  for step in @steps[..count] {
    edit part = parts[step.part]
    for (name, n) in step.values() {
      match (step.verb, name[..]) {
        (:scroll, "x") => part.scroll_x = n
        (:scroll, _) => part.scroll_y = n
        (:move, "x") => part.x = n
        (:move, _) => part.y = n
        (:resize, "width") => part.width = n
        (:resize, _) => part.height = n
      }
    }
  }

  parts
}

fn is_within(parts: [Part], id: Int, outer: Int) -> Bool {
  id == outer or (id != 0 and is_within(parts, parts[id].parent, outer))
}

// The scene as a designer would edit it, to mark the suspects and their contents as transparent.
pub fn World.without(self, suspects: [Int]) -> World {
  var parts = copy @parts
  for id, edit part in parts {
    if suspects.any(suspect => is_within(@parts, id, suspect)) { part.transparent = true }
  }

  World { ..self, parts }
}

// What --suspects adds.
pub fn World.outermost_pinned(self) -> List<Int> {
  pinned = List
    .filled_by(@parts.size, id => Int(id))
    .filter(id => @parts[id].fixed or @parts[id].sticky_top is not none)
  pinned.filter(id => pinned.all(outer => outer == id or not is_within(@parts, id, outer)))
}

// Any of the elements, in any order, and perhaps more than once.
pub fn World.pick_suspects(self, seed: u64) -> List<Int> {
  var rng = random.new(seed)
  List.filled_by(rng.below(5), _ => 1 + rng.below(@parts.size - 1))
}

// Everything that clips an element, outermost first.
fn clippers(parts: [Part], id: Int) -> List<Int> {
  if id == 0 { return [] }
  if parts[id].fixed { return [0] }
  parent = parts[id].parent
  if parts[parent].clips { clippers(parts, parent) + [parent] } else { clippers(parts, parent) }
}

fn corner(parts: [Part], id: Int) -> (Int, Int) {
  part = parts[id]
  if id == 0 or part.fixed { return (part.x, part.y) }
  parent = parts[part.parent]
  (parent_x, parent_y) = corner(parts, part.parent)
  var y = parent_y + part.y - parent.scroll_y
  if part.sticky_top is some(top) {
    line = corner(parts, clippers(parts, id).last() else panic("the viewport clips")).1 + top
    while y < line and (parent.clips or y + part.height < parent_y + parent.height) { y += 1 }
  }

  (parent_x + part.x - parent.scroll_x, y)
}

fn holds(parts: [Part], id: Int, x: Int, y: Int) -> Bool {
  (left, top) = corner(parts, id)
  0 <= x - left < parts[id].width and 0 <= y - top < parts[id].height
}

// What's fixed or sticky and gives no z is at a half.
fn z_in_halves(part: Part) -> Int {
  if part.z is some(z) { return 2 * z }
  if part.fixed or part.sticky_top is not none { 1 } else { 0 }
}

fn stacked_as_child_of(parts: [Part], id: Int) -> Int {
  var around = parts[id].parent
  if z_in_halves(parts[id]) <= 0 { return around }
  loop {
    outer = parts[around]
    if around == 0 or outer.z is not none or outer.fixed or outer.sticky_top is not none {
      return around
    }

    if outer.banner and not parts[id].fixed { return around }
    around = outer.parent
  }
}

fn painting_order(parts: [Part], id: Int) -> List<Int> {
  var order: List<Int> = [id]
  for halves in -2..=4 {
    for child in 1..parts.size {
      if stacked_as_child_of(parts, child) == id and z_in_halves(parts[child]) == halves {
        order.append(painting_order(parts, child))
      }
    }
  }

  order
}

// Whether `upper` is in a fixed element inside some banner that `lower` is a part of.
fn pops_up_over(parts: [Part], upper: Int, lower: Int) -> Bool {
  for outer, part in parts {
    if part.banner
        and is_part(parts, lower, outer)
        and is_within(parts, upper, outer)
        and not is_part(parts, upper, outer) {
      return true
    }
  }

  false
}

// All that could cover a banner, with the topmost last. Its own parts neither hide nor uncover it.
fn covers_of(parts: [Part], banner: Int) -> List<Int> {
  order = painting_order(parts, 0)
  later = order[(order.find(banner) else panic("all are painted"))..]
  order.filter(id => {
    pops_up_over(parts, id, banner)
      or (later.has(id) and not is_part(parts, id, banner) and not pops_up_over(parts, banner, id))
  })
}

fn fate(parts: [Part], covers: [Int], banner: Int, x: Int, y: Int) -> Text {
  for id in clippers(parts, banner) {
    if not holds(parts, id, x, y) { return "clip {name_of(id)}" }
  }

  var seen = banner
  for id in covers {
    if not parts[id].transparent
        and holds(parts, id, x, y)
        and clippers(parts, id).all(c => holds(parts, c, x, y)) {
      seen = id
    }
  }

  if seen == banner { "visible" } else { "cover {name_of(seen)}" }
}

fn is_part(parts: [Part], id: Int, banner: Int) -> Bool {
  id == banner or (id != 0 and not parts[id].fixed and is_part(parts, parts[id].parent, banner))
}

// Counts a banner's pixels by their fate, such as "visible", "clip viewport" or "cover e3".
pub fn fates(parts: [Part], banner: Int) -> Map<Text, Int> {
  var counts = Map<Text, Int>()
  covers = covers_of(parts, banner)
  (left, top) = corner(parts, banner)
  for x in left..left + parts[banner].width {
    for y in top..top + parts[banner].height { counts.increment(fate(parts, covers, banner, x, y)) }
  }

  counts
}

pub fn World.banners(self) -> List<Int> {
  List.filled_by(@parts.size, id => Int(id)).filter(id => @parts[id].banner)
}

// The fates that a banner's hidden pixels could have: its clips, and then covers from the top down.
pub fn World.order_of_blame(self, banner: Int) -> List<Text> {
  clippers(@parts, banner).map(id => "clip {name_of(id)}")
    + painting_order(@parts, 0).reversed().map(id => "cover {name_of(id)}")
}

// What hid the banner and how many pixels, in the order of blame. A group stands where its topmost
// charged part does.
pub fn World.charged(self, banner: Int, counts: Map<Text, Int>) -> Map<Text, Int> {
  var charged = Map<Text, Int>()
  for each in @order_of_blame(banner) {
    if counts.get(each) is some(pixels) {
      charged.get_or_insert(@row_for(banner, each), 0) += pixels
    }
  }

  charged
}

fn World.row_for(self, banner: Int, blamed: Str) -> Text {
  if not @grouped { return blamed }
  for head in @outermost_pinned() {
    // A banner is never covered by what it's inside, or by its own parts.
    if is_within(@parts, banner, head) or is_part(@parts, head, banner) { continue }
    for id in 1..@parts.size {
      if blamed == "cover {name_of(id)}" and is_within(@parts, id, head) {
        return "cover {name_of(head)}"
      }
    }
  }

  blamed
}

pub fn visible(counts: Map<Text, Int>) -> Int { counts.get("visible") else 0 }

pub fn area(counts: Map<Text, Int>) -> Int { counts.values().sum() }

// A banner's fates in each millisecond.
pub fn World.film(self, banner: Int) -> List<Map<Text, Int>> {
  List.filled_by(@end_ms, ms => fates(@after(@steps.count(step => step.at_ms <= ms)), banner))
}

// Every whole stretch of time above the threshold, however short.
pub fn World.showings(self, film: [Map<Text, Int>]) -> List<(Int, Int)> {
  above = film.map(counts => visible(counts) * 10_000 > @threshold * area(counts))
  var found = List<(Int, Int)>()
  for from in 0..above.size {
    for to in from + 1..=above.size {
      is_whole = above.get(from - 1) != true and above.get(to) != true
      if is_whole and above[from..to].all(each => each) { found.push((from, to)) }
    }
  }

  found
}

pub fn World.qualifying(self, film: [Map<Text, Int>]) -> List<(Int, Int)> {
  @showings(film).filter(((from, to)) => to - from >= @for_ms)
}
