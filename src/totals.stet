// What a banner's pixels come to over a whole scene. This is the definition that the claims hold a
// replay and a trial to, and none of it runs.
import ./frame { Culprit }
import ./grouping { members }
import ./pixels { all_pixels, blamed_pixels, visible_pixels }
import ./scene { Scene }
import ./showing { Showing }

pub spec fn visible_pixel_ms(scene: Scene, banner: Int) -> Int {
  range_list(0, scene.end_ms).sum(ms => visible_pixels(scene.page_at(ms), banner))
}

pub spec fn is_above_at(scene: Scene, banner: Int, ms: Int) -> Bool {
  visible_pixels(scene.page_at(ms), banner) * 10_000
    > all_pixels(scene.page_at(ms), banner) * scene.rule.above_percent.units
}

// Whether a millisecond is part of a long enough time above the threshold.
pub spec fn qualifies_at(scene: Scene, banner: Int, ms: Int) -> Bool {
  any from in 0..=ms, to in ms + 1..=scene.end_ms { is_enough(scene, banner, from, to) }
}

pub spec fn is_enough(scene: Scene, banner: Int, from: Int, to: Int) -> Bool {
  to - from >= scene.rule.for_ms and every ms in from..to { is_above_at(scene, banner, ms) }
}

// Whether this is the whole of a long enough time above the threshold.
pub spec fn qualifies(scene: Scene, banner: Int, showing: Showing) -> Bool {
  showing.to <= scene.end_ms
    and is_enough(scene, banner, showing.from, showing.to)
    and (showing.from == 0 or not is_above_at(scene, banner, showing.from - 1))
    and (showing.to == scene.end_ms or not is_above_at(scene, banner, showing.to))
}

pub spec fn qualifying_time(scene: Scene, banner: Int) -> Int {
  range_list(0, scene.end_ms).count(ms => qualifies_at(scene, banner, ms))
}

pub spec fn blamed_at(scene: Scene, ms: Int, banner: Int, culprit: Culprit) -> Int {
  blamed_pixels(scene.page_at(ms), banner, culprit)
}

// The pixels that a culprit was to blame for, or with grouping, that all of its members were.
pub spec fn owed_at(scene: Scene, is_grouped: Bool, ms: Int, banner: Int, culprit: Culprit) -> Int {
  members(scene.page, is_grouped, banner, culprit)
    .sum(member => blamed_at(scene, ms, banner, member))
}

pub spec fn ever_hid(scene: Scene, banner: Int, culprit: Culprit) -> Bool {
  any ms in 0..scene.end_ms { pixels.hides_any(scene.page_at(ms), culprit, banner) }
}

pub spec fn is_rightly_named(
  scene: Scene,
  is_grouped: Bool,
  banner: Int,
  culprit: Culprit,
) -> Bool {
  any member in members(scene.page, is_grouped, banner, culprit) { ever_hid(scene, banner, member) }
}
