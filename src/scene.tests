import ./model { World }

const banner = `{"name": "sale", "width": 10, "height": 20, "banner": true}`

fn source(elements: Str = banner, events: Str = "") -> Text {
  """
    \{"viewport": \{"width": 800, "height": 600}, "rule": \{"above_percent": 50, "for_ms": 1000},
     "elements": [{elements}], "events": [{events}], "end_ms": 5000}
    """
}

fn complaint(text: Str) -> Text {
  _ = read(text) catch mistake { return "{mistake.place}: {mistake.reason}" }
  "accepted"
}

test "every field reaches the scene" {
  elements = """
    \{"name": "bar", "x": 1, "y": -2, "width": 3, "height": 4, "z": 5, "fixed": true, "clips": true},
    \{"name": "ad", "parent": "bar", "width": 6, "height": 7, "sticky_top": 8, "transparent": true,
     "banner": true}
    """
  events = """
    \{"at_ms": 0, "do": "scroll", "y": 9},
    \{"at_ms": 0, "do": "move", "element": "ad", "x": 10, "y": 11},
    \{"at_ms": 5000, "do": "resize", "element": "bar", "width": 12}
    """
  scene = read(source(elements, events))
  expect scene.rule == Rule { above_percent: 50, for_ms: 1000 } and scene.end_ms == 5000
  expect scene.page.elements == [
    Page(800, 600).elements[viewport],
    Element { name: "bar", x: 1, y: -2, width: 3, height: 4, z: 5, anchor: :fixed, clips: true },
    Element {
      name: "ad",
      parent: 1,
      width: 6,
      height: 7,
      anchor: :sticky(8),
      is_transparent: true,
      is_banner: true,
    },
  ]
  expect scene.events == [
    Event { at_ms: 0, element: viewport, change: :scroll(none, 9) },
    Event { at_ms: 0, element: 2, change: :move(10, 11) },
    Event { at_ms: 5000, element: 1, change: :resize(12, none) },
  ]
}

test "a z of 0 differs from none, but a null sticky_top doesn't" {
  element = read(source(banner.replace("}", `, "z": 0, "sticky_top": null}`))).page.elements[1]
  expect element == Element { ..read(source()).page.elements[1], z: 0 }
  expect read(source()).page.elements[1].z is none
}

test "a mistake in an element is refused" {
  (fields, expected) = each(
    (`"name": "sale"`, `elements[1]: the name "sale" is already taken`),
    (`"name": "viewport"`, `elements[1]: the name "viewport" is already taken`),
    (`"name": "a", "parent": "a"`, `elements[1]: its parent "a" isn't listed before it`),
    (
      `"name": "a", "fixed": true, "sticky_top": 0`,
      "elements[1]: it can't be both fixed and sticky",
    ),
    (`"name": "a\nb"`, "elements[1].name: can't be blank or have control characters"),
    (`"name": " "`, "elements[1].name: can't be blank or have control characters"),
    (`"name": "a", "x": 1000000001`, "elements[1].x: must be -1000000000 to 1000000000"),
    (`"name": "a", "z": null`, "elements[1].z: is null"),
    (
      `"name": "a", "clip": true`,
      "elements[1].clip: line 2: clip isn't allowed here. Did you mean clips?",
    ),
  )
  expect complaint(source("{banner}, \{{fields}, \"width\": 1, \"height\": 1}")) == expected
}

test "a mistake in an event is refused" {
  (fields, expected) = each(
    (`9, "do": "scroll", "y": 1`, "it's earlier than the event before it"),
    (`5001, "do": "scroll", "y": 1`, "it's later than end_ms"),
    (`10, "do": "scroll"`, "it needs an x or a y"),
    (`10, "do": "move", "element": "sale"`, "it needs an x or a y"),
    (`10, "do": "resize"`, "it needs a width or a height"),
    (`10, "do": "move", "x": 1`, "the viewport can't move, so name an element"),
    (`10, "do": "move", "element": "sail", "x": 1`, `there's no element named "sail"`),
    (
      `10, "do": "scroll", "element": "sale", "x": 1`,
      `"sale" can't scroll unless it has "clips": true`,
    ),
  )
  events = `{"at_ms": 10, "do": "scroll", "y": 1}, {"at_ms": ` + fields + "}"
  expect complaint(source(events: events)) == "events[1]: {expected}"
}

test "an event's value is refused if it's out of range, or isn't one that the event has" {
  (fields, expected) = each(
    (`-1, "do": "scroll", "y": 1`, "at_ms: must be 0 to 1000000000000"),
    (`0, "do": "zoom", "y": 1`, "do: must be scroll, move or resize"),
    (`0, "do": "scroll", "y": 1.5`, "y: must be a whole number"),
    (`0, "do": "scroll", "y": 1, "y": 2`, "y: appears twice"),
    (`0, "do": "resize", "width": -1`, "width: must be 0 to 1000000000"),
    (
      `0, "do": "resize", "width": 1, "y": 1`,
      "y: line 2: the name at column 129 isn't allowed here",
    ),
  )
  expect complaint(source(events: `{"at_ms": ` + fields + "}")) == "events[0].{expected}"
}

test "a threshold is read exactly, or else refused" {
  (percent, expected) = each(
    ("0", "accepted"),
    ("99.99", "accepted"),
    ("-0.01", "rule.above_percent: must be at least 0 and less than 100"),
    ("33.333", "rule.above_percent: must have at most 2 digits after the point"),
  )
  expect complaint(source().replace(": 50,", ": {percent},")) == expected
}

test "a mistake in the scene as a whole is refused" {
  expect complaint(source("")) == `elements: none of them has "banner": true`
  expect complaint(source().replace(": 50,", ": 100,"))
    == "rule.above_percent: must be at least 0 and less than 100"
  expect complaint("[]") == "the scene: must be an object"
  expect complaint("\{\n\"end") == "line 2, column 5: must be JSON, but ends too soon"
}

test "a scene without suspects is the one in which they're marked transparent" (
  seed: u64,
  choice: u64,
) {
  world = World(seed)
  suspects = world.pick_suspects(choice)
  expect read(world.json()).without(suspects.map(id => Id(id)))
    == read(world.without(suspects).json())
}
