// What a banner's pixels come to over a whole scene. This is the definition that the claims hold a
// trial to, and none of it runs.
import ./pixels { all_pixels, visible_pixels }
import ./scene { Scene }
import ./showing { Showing }

pub spec fn visible_pixel_ms(scene: Scene, banner: Int) -> Int {
  range_list(0, scene.end_ms).sum(ms => visible_pixels(scene.page_at(ms), banner))
}

pub spec fn is_above_at(scene: Scene, banner: Int, ms: Int) -> Bool {
  visible_pixels(scene.page_at(ms), banner) * 10_000
    > all_pixels(scene.page_at(ms), banner) * scene.rule.above_percent.units
}

// Whether a millisecond is part of a long enough time above the threshold.
pub spec fn qualifies_at(scene: Scene, banner: Int, ms: Int) -> Bool {
  any from in 0..=ms, to in ms + 1..=scene.end_ms { is_enough(scene, banner, from, to) }
}

pub spec fn is_enough(scene: Scene, banner: Int, from: Int, to: Int) -> Bool {
  to - from >= scene.rule.for_ms and every ms in from..to { is_above_at(scene, banner, ms) }
}

// Whether this is the whole of a long enough time above the threshold.
pub spec fn qualifies(scene: Scene, banner: Int, showing: Showing) -> Bool {
  showing.to <= scene.end_ms
    and is_enough(scene, banner, showing.from, showing.to)
    and (showing.from == 0 or not is_above_at(scene, banner, showing.from - 1))
    and (showing.to == scene.end_ms or not is_above_at(scene, banner, showing.to))
}

pub spec fn qualifying_time(scene: Scene, banner: Int) -> Int {
  range_list(0, scene.end_ms).count(ms => qualifies_at(scene, banner, ms))
}
