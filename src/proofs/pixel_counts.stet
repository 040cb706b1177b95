// Why adding up the areas of rectangles gives the same answer as counting pixels.
part of exposure

// How many of the pieces hold this pixel.
spec fn layers(pieces: [Rect], x: Int, y: Int) -> Int { pieces.count(piece => piece.has(x, y)) }

// Each of the banner's clear pixels is in exactly one piece, and no other pixel is in any.
spec fn tiles(pieces: [Rect], banner: Rect, obstacles: [Obstacle]) -> Bool {
  every x: Int, y: Int {
    layers(pieces, x, y) == if banner.has(x, y) and is_clear(obstacles, x, y) { 1 } else { 0 }
  }
}

// The length that two intervals share.
spec fn shared_length(from: Int, to: Int, other_from: Int, other_to: Int) -> Int {
  max(min(to, other_to) - max(from, other_from), 0)
}

spec fn width_in_row(piece: Rect, y: Int, left: Int, right: Int) -> Int {
  if piece.top <= y < piece.bottom {
    shared_length(piece.left, piece.right, left, right)
  } else {
    0
  }
}

spec fn area_within(piece: Rect, banner: Rect, bottom: Int) -> Int {
  shared_length(piece.left, piece.right, banner.left, banner.right)
    * shared_length(piece.top, piece.bottom, banner.top, bottom)
}

proof fn widths_count_a_row(
  banner: Rect,
  obstacles: [Obstacle],
  pieces: [Rect],
  y: Int,
  right: Int,
) {
  require tiles(pieces, banner, obstacles)
  require banner.top <= y < banner.bottom and banner.left <= right <= banner.right
  claim pieces.sum(piece => width_in_row(piece, y, banner.left, right))
    == range_list(banner.left, right).count(x => is_clear(obstacles, x, y))
  decreases right - banner.left

  if right > banner.left {
    widths_count_a_row(banner, obstacles, pieces, y, right - 1)
    prove pieces.sum(piece => width_in_row(piece, y, banner.left, right))
      == pieces.sum(piece => width_in_row(piece, y, banner.left, right - 1))
        + layers(pieces, right - 1, y)
  }
}

proof fn areas_count_rows(banner: Rect, obstacles: [Obstacle], pieces: [Rect], bottom: Int) {
  require tiles(pieces, banner, obstacles)
  require banner.top <= bottom <= banner.bottom
  claim pieces.sum(piece => area_within(piece, banner, bottom))
    == range_list(banner.top, bottom).sum(y => {
      range_list(banner.left, banner.right).count(x => is_clear(obstacles, x, y))
    })

  decreases bottom - banner.top

  if bottom > banner.top {
    areas_count_rows(banner, obstacles, pieces, bottom - 1)
    widths_count_a_row(banner, obstacles, pieces, bottom - 1, banner.right)
    prove pieces.sum(piece => area_within(piece, banner, bottom))
      == pieces.sum(piece => area_within(piece, banner, bottom - 1))
        + pieces.sum(piece => width_in_row(piece, bottom - 1, banner.left, banner.right))
  }
}

proof fn piece_is_within(banner: Rect, obstacles: [Obstacle], pieces: [Rect], piece: Rect) {
  require tiles(pieces, banner, obstacles) and pieces.has(piece)
  claim area_within(piece, banner, banner.bottom) == piece.exact_area()

  if piece.left < piece.right and piece.top < piece.bottom {
    prove layers(pieces, piece.left, piece.top) > 0
    prove layers(pieces, piece.right - 1, piece.bottom - 1) > 0
  }
}

proof fn areas_count_pixels(banner: Rect, obstacles: [Obstacle], pieces: [Rect]) {
  require tiles(pieces, banner, obstacles)
  claim pieces.sum(piece => piece.exact_area()) == clear_pixels(banner, obstacles)

  areas_count_rows(banner, obstacles, pieces, banner.bottom)
  prove every piece in pieces {
    area_within(piece, banner, banner.bottom) == piece.exact_area()
  } by {
    piece_is_within(banner, obstacles, pieces, piece)
  }
}

proof fn taken_is_the_drop(banner: Rect, obstacles: [Obstacle], at: Int) {
  require 0 <= at < obstacles.size
  claim pixels_taken(banner, obstacles[..at], obstacles[at])
    == clear_pixels(banner, obstacles[..at]) - clear_pixels(banner, obstacles[..at + 1])
  claim pixels_taken(banner, obstacles[..at], obstacles[at]) >= 0
}

proof fn counts_add_up(banner: Rect, obstacles: [Obstacle], exposure: Exposure) {
  require exposure.is_of(banner, obstacles)
  claim exposure.visible + exposure.hidden.sum() == banner.exact_area()
  claim exposure.visible >= 0 and every pixels in exposure.hidden { pixels >= 0 }

  first_counts_add_up(banner, obstacles, exposure, obstacles.size)
}

proof fn first_counts_add_up(banner: Rect, obstacles: [Obstacle], exposure: Exposure, end: Int) {
  require exposure.is_of(banner, obstacles) and 0 <= end <= obstacles.size
  claim clear_pixels(banner, obstacles[..end]) + exposure.hidden[..end].sum() == banner.exact_area()
  decreases end

  if end == 0 {
    areas_count_pixels(banner, obstacles[..0], [banner])
  } else {
    first_counts_add_up(banner, obstacles, exposure, end - 1)
    taken_is_the_drop(banner, obstacles, end - 1)
  }
}
