// Writes the scenes that the tests give to the command.

// A scene's screen and its rule. By default, it's a shop's page.
pub data Setting {
  width: Int = 1000,
  height: Int = 600,
  above_percent: Text = "50",
  for_ms: Int = 1000,
}

// A screen whose pixels are easy to count, and a banner that fills it.
pub const tiny = Setting { width: 10, height: 10, above_percent: "12.5", for_ms: 5 }
pub const tiny_ad = `{"name": "ad", "width": 10, "height": 10, "banner": true}`

// `elements` and `events` are JSON objects, with commas between them.
pub fn scene_json(
  elements: Str,
  events: Str = "",
  end_ms: Int = 2000,
  setting: Setting = Setting {},
) -> Text {
  """
    \{"viewport": \{"width": {setting.width}, "height": {setting.height}},
     "rule": \{"above_percent": {setting.above_percent}, "for_ms": {setting.for_ms}},
     "elements": [{elements}], "events": [{events}], "end_ms": {end_ms}}
    """
}

// The events that scroll the viewport to each y at its time.
pub fn scrolls(steps: [(Int, Int)]) -> Text {
  steps.map(((at_ms, y)) => "\{\"at_ms\": {at_ms}, \"do\": \"scroll\", \"y\": {y}}").join(",")
}
