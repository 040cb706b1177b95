// How many of a banner's pixels can be seen past a list of obstacles, and which one hides the rest.
import ./rect { Rect }

part proofs/halving, proofs/pixel_counts

// A cover hides the pixels inside its rectangle, and a clip hides those outside.
pub type Effect = cover | clip

pub data Obstacle { effect: Effect, rect: Rect }

// `hidden` has a count of pixels for each obstacle, in their order.
pub data Exposure { visible: Int, hidden: List<Int> }

pub spec fn Obstacle.hides(self, x: Int, y: Int) -> Bool {
  match @effect {
    :cover => @rect.has(x, y)
    :clip => not @rect.has(x, y)
  }
}

pub spec fn is_clear(obstacles: [Obstacle], x: Int, y: Int) -> Bool {
  every obstacle in obstacles { not obstacle.hides(x, y) }
}

// Counts, one by one, the banner's pixels that no obstacle hides.
pub spec fn clear_pixels(banner: Rect, obstacles: [Obstacle]) -> Int {
  range_list(banner.top, banner.bottom).sum(y => {
    range_list(banner.left, banner.right).count(x => is_clear(obstacles, x, y))
  })
}

// Counts the banner's pixels that this obstacle hides, and that no earlier one does.
pub spec fn pixels_taken(banner: Rect, earlier: [Obstacle], obstacle: Obstacle) -> Int {
  range_list(banner.top, banner.bottom).sum(y => {
    range_list(banner.left, banner.right)
      .count(x => is_clear(earlier, x, y) and obstacle.hides(x, y))
  })
}

// Whether these are the counts that looking at each of the banner's pixels would give.
pub spec fn Exposure.is_of(self, banner: Rect, obstacles: [Obstacle]) -> Bool {
  @visible == clear_pixels(banner, obstacles)
    and @hidden.size == obstacles.size
    and every at, obstacle in obstacles {
      @hidden[at] == pixels_taken(banner, obstacles[..at], obstacle)
    }
}

// Gives each hidden pixel to the first obstacle that hides it. `most_pieces` only sets the speed.
pub fn measure(banner: Rect, obstacles: [Obstacle], most_pieces: Size = 32) -> Exposure {
  claim result.is_of(banner, obstacles)
  claim terminates

  // No pixel is lost, made up or subtracted twice.
  claim result.visible + result.hidden.sum() == banner.exact_area()
  claim result.visible >= 0 and every pixels in result.hidden { pixels >= 0 }

  exposure = count(banner, obstacles, most_pieces)
  proof counts_add_up(banner, obstacles, exposure)
  exposure
}

// Subtracting compares every obstacle with every piece that's left, so a banner that falls into
// many pieces is counted in halves, each against only the obstacles that matter to it.
fn count(banner: Rect, obstacles: [Obstacle], most_pieces: Size) -> Exposure {
  claim result.is_of(banner, obstacles)
  decreases (span(banner), 0)

  if subtract(banner, obstacles, most_pieces) is some(exposure) { return exposure }

  (first, second) = halves(banner, obstacles)
  a = count_part(first, obstacles, most_pieces)
  b = count_part(second, obstacles, most_pieces)

  // The halves' clear pixels add up, and so does the drop in them that each obstacle makes.
  proof halves_add_up(banner, first, second, obstacles)
  prove every at, obstacle in obstacles {
    a.hidden[at] + b.hidden[at] == pixels_taken(banner, obstacles[..at], obstacle)
  } by {
    halves_add_up(banner, first, second, obstacles[..at])
    halves_add_up(banner, first, second, obstacles[..at + 1])
    taken_is_the_drop(banner, obstacles, at)
    taken_is_the_drop(first, obstacles, at)
    taken_is_the_drop(second, obstacles, at)
  }

  hidden = List.filled_by(obstacles.size, at => a.hidden[at] + b.hidden[at])
  Exposure { visible: a.visible + b.visible, hidden }
}

fn count_part(part: Rect, obstacles: [Obstacle], most_pieces: Size) -> Exposure {
  claim result.is_of(part, obstacles)
  decreases (span(part), 1)

  positions = relevant(part, obstacles)
  chosen = positions.map(at => obstacles[at])
  exposure = count(part, chosen, most_pieces)
  var hidden = List.filled(obstacles.size, 0)
  for i, at in positions {
    invariant every done in 0..i { hidden[positions[done]] == exposure.hidden[done] }
    invariant every other in 0..obstacles.size { positions.has(other) or hidden[other] == 0 }

    hidden[at] = exposure.hidden[i]
  }

  proof chosen_leave_the_same(part, obstacles, positions, chosen, obstacles.size, positions.size)
  prove every at, obstacle in obstacles {
    hidden[at] == pixels_taken(part, obstacles[..at], obstacle)
  } by {
    only_the_chosen_take(part, obstacles, positions, chosen, at)
  }

  Exposure { visible: exposure.visible, hidden }
}

// Returns the positions of the obstacles that reach the part, up to the first that hides it all.
fn relevant(part: Rect, obstacles: [Obstacle]) -> List<Int> {
  claim are_enough(part, obstacles, result)

  var positions = List<Int>()
  for at, obstacle in obstacles {
    invariant every done in 0..at { positions.has(done) or obstacles[done].misses(part) }

    if obstacle.hides_all(part) { return positions + [at] }
    if obstacle.reaches(part) { positions.push(at) }
  }

  positions
}

fn Obstacle.reaches(self, part: Rect) -> Bool {
  claim result or @misses(part)

  match @effect {
    :cover => part.overlap(@rect) is not none
    :clip => not @rect.encloses(part)
  }
}

fn Obstacle.hides_all(self, part: Rect) -> Bool {
  claim if result { @buries(part) }

  match @effect {
    :cover => @rect.encloses(part)
    :clip => part.overlap(@rect) is none
  }
}

// Cuts across or down the middle, whichever leaves less work. Always cutting the longer side would
// give both halves every bar that runs along it.
fn halves(whole: Rect, obstacles: [Obstacle]) -> (Rect, Rect) {
  proved require whole.exact_area() > 1
  claim are_halves(whole, result.0, result.1)
  claim span(result.0) < span(whole) and span(result.1) < span(whole)

  x = whole.left + (whole.right - whole.left) / 2
  y = whole.top + (whole.bottom - whole.top) / 2
  side_by_side = (Rect { ..whole, right: x }, Rect { ..whole, left: x })
  stacked = (Rect { ..whole, bottom: y }, Rect { ..whole, top: y })
  if x == whole.left { return stacked }
  if y == whole.top { return side_by_side }
  if work(side_by_side, obstacles) < work(stacked, obstacles) { side_by_side } else { stacked }
}

fn work(parts: (Rect, Rect), obstacles: [Obstacle]) -> Int {
  relevant(parts.0, obstacles).size + relevant(parts.1, obstacles).size
}

// Takes away each obstacle in turn. Returns none if that leaves too many pieces, unless the banner
// is too small to halve.
fn subtract(banner: Rect, obstacles: [Obstacle], most_pieces: Size) -> Exposure? {
  claim if result is some(exposure) { exposure.is_of(banner, obstacles) }
  claim if result is none { banner.exact_area() > 1 }

  // What's still visible is kept as rectangles that share no pixel, so that an obstacle can only
  // take what the earlier ones left.
  var pieces: List<Rect> = [banner], visible = banner.area(), hidden = List<Int>()
  proof areas_count_pixels(banner, obstacles[..0], pieces)
  for at, obstacle in obstacles {
    invariant tiles(pieces, banner, obstacles[..at])
    invariant visible == clear_pixels(banner, obstacles[..at])
    invariant hidden.size == at
    invariant every done in 0..at {
      hidden[done] == pixels_taken(banner, obstacles[..done], obstacles[done])
    }

    pieces = obstacle.leaves(pieces)
    if pieces.size > most_pieces and banner.area() > 1 { return none }

    proof areas_count_pixels(banner, obstacles[..at + 1], pieces)
    proof taken_is_the_drop(banner, obstacles, at)
    remaining = pieces.sum(piece => piece.area())
    hidden.push(visible - remaining)
    visible = remaining
  }

  Exposure { visible, hidden }
}

// Returns the parts of the pieces that this obstacle doesn't hide.
fn Obstacle.leaves(self, pieces: [Rect]) -> List<Rect> {
  claim every x: Int, y: Int {
    layers(result, x, y) == if @hides(x, y) { 0 } else { layers(pieces, x, y) }
  }

  var kept = List<Rect>()
  for piece in pieces {
    match (@effect, piece.overlap(@rect)) {
      (:cover, some(shared)) => kept.append(piece.around(shared))
      (:cover, none) => kept.push(piece)
      (:clip, some(shared)) => kept.push(shared)
      (:clip, none) => {}
    }
  }

  kept
}
