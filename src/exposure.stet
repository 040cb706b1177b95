// How many of a banner's pixels can be seen past a list of obstacles, and which one hides the rest.
import ./rect { Rect }

part proofs/pixel_counts

// A cover hides the pixels inside its rectangle, and a clip hides those outside.
pub type Effect = cover | clip

pub data Obstacle { effect: Effect, rect: Rect }

// `hidden` has a count of pixels for each obstacle, in their order.
pub data Exposure { visible: Int, hidden: List<Int> }

pub spec fn Obstacle.hides(self, x: Int, y: Int) -> Bool {
  match @effect {
    :cover => @rect.has(x, y)
    :clip => not @rect.has(x, y)
  }
}

pub spec fn is_clear(obstacles: [Obstacle], x: Int, y: Int) -> Bool {
  every obstacle in obstacles { not obstacle.hides(x, y) }
}

// Counts, one by one, the banner's pixels that no obstacle hides.
pub spec fn clear_pixels(banner: Rect, obstacles: [Obstacle]) -> Int {
  range_list(banner.top, banner.bottom).sum(y => {
    range_list(banner.left, banner.right).count(x => is_clear(obstacles, x, y))
  })
}

// Counts the banner's pixels that this obstacle hides, and that no earlier one does.
pub spec fn pixels_taken(banner: Rect, earlier: [Obstacle], obstacle: Obstacle) -> Int {
  range_list(banner.top, banner.bottom).sum(y => {
    range_list(banner.left, banner.right)
      .count(x => is_clear(earlier, x, y) and obstacle.hides(x, y))
  })
}

// Gives each hidden pixel to the first obstacle that hides it.
pub fn measure(banner: Rect, obstacles: [Obstacle]) -> Exposure {
  claim result.visible == clear_pixels(banner, obstacles)
  claim result.hidden.size == obstacles.size
  claim every at, obstacle in obstacles {
    result.hidden[at] == pixels_taken(banner, obstacles[..at], obstacle)
  }

  // No pixel is lost, made up or subtracted twice.
  claim result.visible + result.hidden.sum() == banner.exact_area()
  claim result.visible >= 0 and every pixels in result.hidden { pixels >= 0 }

  // What's still visible is kept as rectangles that share no pixel, so that an obstacle can only
  // take what the earlier ones left.
  var pieces: List<Rect> = [banner], visible = banner.area(), hidden = List<Int>()
  proof areas_count_pixels(banner, obstacles[..0], pieces)
  for at, obstacle in obstacles {
    invariant tiles(pieces, banner, obstacles[..at])
    invariant visible == clear_pixels(banner, obstacles[..at])
    invariant visible + hidden.sum() == banner.exact_area()
    invariant hidden.size == at
    invariant every done in 0..at {
      hidden[done] == pixels_taken(banner, obstacles[..done], obstacles[done]) and hidden[done] >= 0
    }

    pieces = obstacle.leaves(pieces)
    proof areas_count_pixels(banner, obstacles[..at + 1], pieces)
    proof taken_is_the_drop(banner, obstacles, at)
    remaining = pieces.sum(piece => piece.area())
    hidden.push(visible - remaining)
    visible = remaining
  }

  Exposure { visible, hidden }
}

// Returns the parts of the pieces that this obstacle doesn't hide.
fn Obstacle.leaves(self, pieces: [Rect]) -> List<Rect> {
  claim every x: Int, y: Int {
    layers(result, x, y) == if @hides(x, y) { 0 } else { layers(pieces, x, y) }
  }

  var kept = List<Rect>()
  for piece in pieces {
    match (@effect, piece.overlap(@rect)) {
      (:cover, some(shared)) => kept.append(piece.around(shared))
      (:cover, none) => kept.push(piece)
      (:clip, some(shared)) => kept.push(shared)
      (:clip, none) => {}
    }
  }

  kept
}
