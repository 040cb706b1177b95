// Reads a scene from JSON, and refuses one that has a mistake in it.
import json { Json }
import scan
import ./page { Anchor, Change, Element, Id, Length, Offset, Page, viewport }
import ./showing { Ms, Rule }

pub data Event { at_ms: Ms, element: Id, change: Change }

pub type Scene {
  pub readonly page: Page,
  pub readonly rule: Rule,
  pub readonly events: List<Event>,
  pub readonly end_ms: Ms,
}
  claim every event in @events {
    event.at_ms <= @end_ms and event.element < @page.elements.size
  }
  claim every i in 1..@events.size { @events[i - 1].at_ms <= @events[i].at_ms }
  claim every event in @events { event.makes_sense(@page) }
  claim any element in @page.elements { element.is_banner }
  claim every i in 0..@page.elements.size, j in i + 1..@page.elements.size {
    @page.elements[i].name != @page.elements[j].name
  }

// An event gives a value, only scrolls what clips, and never moves the viewport.
pub spec fn Event.makes_sense(self, page: Page) -> Bool {
  target = page.elements.get(@element) else return false
  match @change {
    :scroll(x, y) => (x is not none or y is not none) and target.clips
    :move(x, y) => (x is not none or y is not none) and @element != viewport
    :resize(width, height) => width is not none or height is not none
  }
}

// The page after its first `count` events.
pub spec fn Scene.page_after(self, count: Int) -> Page {
  claim result.elements.size == @page.elements.size
  decreases count

  event = @events.get(count - 1) else return @page
  @page_after(count - 1).after(event.element, event.change)
}

// The page that's on screen during a millisecond: what all the events up to then have left.
pub spec fn Scene.page_at(self, ms: Int) -> Page {
  @page_after(@events.count(event => event.at_ms <= ms))
}

// Whether this is the same scene, except that the suspects and all inside them are transparent.
pub spec fn Scene.is_without(self, scene: Scene, suspects: [Id]) -> Bool {
  @page.is_without(scene.page, suspects)
    and @rule == scene.rule
    and @events == scene.events
    and @end_ms == scene.end_ms
}

pub spec fn Scene.cleared_of(self, suspect: Id) -> Scene {
  claim result.is_without(self, [suspect])

  Scene { ..self, page: @page.cleared_of(suspect) }
}

pub fn Scene.without(self, suspects: [Id]) -> Scene {
  claim result.is_without(self, suspects)

  Scene { page: @page.without(suspects), rule: @rule, events: @events, end_ms: @end_ms }
}

// `place` is a path in the JSON, such as events[2], or a line and a column.
pub data Mistake { place: Text, reason: Text }

data SceneJson is Json {
  viewport: ViewportJson,
  rule: Rule,
  elements: List<ElementJson>,
  events: List<EventJson> = [],
  end_ms: Ms,
}

data ViewportJson is Json { width: Length, height: Length }

type Name = Text
  where not it.is_blank() and not it.chars.any(c => c.is_unsafe_to_print()),
    "can't be blank or have control characters"

data ElementJson {
  name: Name,
  parent: Name = "viewport",
  x: Offset = 0,
  y: Offset = 0,
  width: Length,
  height: Length,
  z: Int?,
  fixed: Bool = false,
  sticky_top: Offset??,
  clips: Bool = false,
  transparent: Bool = false,
  banner: Bool = false,
}

// `z` may be left out, but only `sticky_top` may be null.
ElementJson is Json { null_is_none = false }

type EventJson = scroll(PointJson) | move(PointJson) | resize(SizeJson)

EventJson is Json { tag = :member("do") }

data PointJson { at_ms: Ms, element: Name = "viewport", x: Offset?, y: Offset? }
data SizeJson { at_ms: Ms, element: Name = "viewport", width: Length?, height: Length? }

pub fn read(source: [u8]) -> Scene {
  written = json.decode_strict<SceneJson>(source) catch e { fail json_mistake(source, e) }

  var page = Page(written.viewport.width, written.viewport.height), ids = Map<Text, Id>()
  ids[page.elements[viewport].name] = viewport
  for at, entry in written.elements {
    invariant every _, id in ids { id < page.elements.size }
    invariant every listed in page.elements { ids.has(listed.name) }
    invariant every i in 0..page.elements.size, j in i + 1..page.elements.size {
      page.elements[i].name != page.elements[j].name
    }

    element = entry.resolve(ids) catch Problem(problem) { fail problem.at("elements[{at}]") }
    ids[entry.name] = page.add(element)
  }

  if not page.elements.any(element => element.is_banner) { fail Problem.no_banner.at("elements") }

  var events = List<Event>()
  for at, entry in written.events {
    event = entry.resolve(ids, page) catch Problem(problem) { fail problem.at("events[{at}]") }
    if events.last() is some(last) and event.at_ms < last.at_ms {
      fail Problem.out_of_order.at("events[{at}]")
    }

    if event.at_ms > written.end_ms { fail Problem.after_the_end.at("events[{at}]") }
    events.push(event)
  }

  Scene { page, rule: written.rule, events, end_ms: written.end_ms }
}

fn ElementJson.resolve(self, ids: Map<Text, Id>) -> Element {
  if ids.has(@name) { fail Problem.name_taken(@name) }
  parent = ids.get(@parent) else fail Problem.unknown_parent(@parent)
  anchor: Anchor = match (@fixed, @sticky_top else none) {
    (false, none) => :scrolling
    (false, some(top)) => :sticky(top)
    (true, none) => :fixed
    (true, some(_)) => fail Problem.fixed_and_sticky
  }

  Element {
    name: @name,
    parent,
    x: @x,
    y: @y,
    width: @width,
    height: @height,
    z: @z,
    anchor,
    clips: @clips,
    is_transparent: @transparent,
    is_banner: @banner,
  }
}

fn EventJson.resolve(self, ids: Map<Text, Id>, page: Page) -> Event {
  (at_ms, name, change) = match self {
    :scroll(to) => (to.at_ms, to.element, Change.scroll(to.x, to.y))
    :move(to) => (to.at_ms, to.element, Change.move(to.x, to.y))
    :resize(to) => (to.at_ms, to.element, Change.resize(to.width, to.height))
  }

  element = ids.get(name) else fail Problem.unknown_element(name)
  match change {
    :scroll(none, none) | :move(none, none) => fail Problem.no_position
    :resize(none, none) => fail Problem.no_size
    :scroll(_, _) if not page.elements[element].clips => fail Problem.cannot_scroll(name)
    :move(_, _) if element == viewport => fail Problem.viewport_moved
    else => Event { at_ms, element, change }
  }
}

type Problem =
  | name_taken(Text)
  | unknown_parent(Text)
  | fixed_and_sticky
  | no_banner
  | unknown_element(Text)
  | no_position
  | no_size
  | cannot_scroll(Text)
  | viewport_moved
  | out_of_order
  | after_the_end

fn Problem.at(self, place: Str) -> Mistake {
  reason: Text = match self {
    :name_taken(name) => "the name \"{name}\" is already taken"
    :unknown_parent(name) => "its parent \"{name}\" isn't listed before it"
    :fixed_and_sticky => "it can't be both fixed and sticky"
    :no_banner => "none of them has \"banner\": true"
    :unknown_element(name) => "there's no element named \"{name}\""
    :no_position => "it needs an x or a y"
    :no_size => "it needs a width or a height"
    :cannot_scroll(name) => "\"{name}\" can't scroll unless it has \"clips\": true"
    :viewport_moved => "the viewport can't move, so name an element"
    :out_of_order => "it's earlier than the event before it"
    :after_the_end => "it's later than end_ms"
  }

  Mistake { place, reason }
}

fn json_mistake(source: [u8], error: json.Error) -> Mistake {
  place: Text = if error.cause is :not_json and error.offset is some(offset) {
    position = scan.position(source.utf8_lossy(), offset)
    "line {position.line}, column {position.column}"
  } else if error.path.is_empty() {
    "the scene"
  } else {
    error.path
  }

  Mistake { place, reason: "{error.reason}" }
}
