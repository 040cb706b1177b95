// Why a banner can be counted in halves, each against only some of the obstacles.
part of exposure

// Halving makes this smaller, so it comes to an end.
spec fn span(rect: Rect) -> Int { (rect.right - rect.left) + (rect.bottom - rect.top) }

spec fn are_halves(whole: Rect, first: Rect, second: Rect) -> Bool {
  first.left == whole.left
    and first.top == whole.top
    and second.right == whole.right
    and second.bottom == whole.bottom
    and ((first.right == second.left and first.bottom == whole.bottom and second.top == whole.top)
      or (first.bottom == second.top and first.right == whole.right and second.left == whole.left))
}

proof fn halves_add_up(whole: Rect, first: Rect, second: Rect, obstacles: [Obstacle]) {
  require are_halves(whole, first, second)
  claim clear_pixels(whole, obstacles)
    == clear_pixels(first, obstacles) + clear_pixels(second, obstacles)

  if first.right == second.left and first.bottom == whole.bottom and second.top == whole.top {
    prove range_list(whole.left, whole.right)
      == range_list(first.left, first.right) + range_list(second.left, second.right)
  } else {
    prove range_list(whole.top, whole.bottom)
      == range_list(first.top, first.bottom) + range_list(second.top, second.bottom)
  }
}

spec fn Obstacle.misses(self, part: Rect) -> Bool {
  every x: Int, y: Int { not (part.has(x, y) and @hides(x, y)) }
}

spec fn Obstacle.buries(self, part: Rect) -> Bool {
  every x: Int, y: Int {
    if part.has(x, y) { @hides(x, y) }
  }
}

// The positions are in order, and an obstacle is only left out if it misses the part, or comes
// after a listed one that hides it all.
spec fn are_enough(part: Rect, obstacles: [Obstacle], positions: [Int]) -> Bool {
  (every at in positions { 0 <= at < obstacles.size })
    and (every i in 0..positions.size, j in i + 1..positions.size { positions[i] < positions[j] })
    and every at, obstacle in obstacles {
      positions.has(at)
        or obstacle.misses(part)
        or any earlier in positions { earlier < at and obstacles[earlier].buries(part) }
    }
}

spec fn are_chosen(
  part: Rect,
  obstacles: [Obstacle],
  positions: [Int],
  chosen: [Obstacle],
) -> Bool {
  are_enough(part, obstacles, positions)
    and chosen.size == positions.size
    and every i, at in positions { chosen[i] == obstacles[at] }
}

// `listed` of the positions come before `end`.
proof fn chosen_leave_the_same(
  part: Rect,
  obstacles: [Obstacle],
  positions: [Int],
  chosen: [Obstacle],
  end: Int,
  listed: Int,
) {
  require are_chosen(part, obstacles, positions, chosen)
  require 0 <= end <= obstacles.size and 0 <= listed <= positions.size
  require every i, at in positions { (i < listed) == (at < end) }
  claim clear_pixels(part, chosen[..listed]) == clear_pixels(part, obstacles[..end])

  prove every x: Int, y: Int {
    if part.has(x, y) {
      is_clear(chosen[..listed], x, y) == is_clear(obstacles[..end], x, y)
    }
  }
}

proof fn only_the_chosen_take(
  part: Rect,
  obstacles: [Obstacle],
  positions: [Int],
  chosen: [Obstacle],
  at: Int,
) {
  require are_chosen(part, obstacles, positions, chosen) and 0 <= at < obstacles.size
  claim pixels_taken(part, obstacles[..at], obstacles[at]) == match positions.find(at) {
    some(i) => pixels_taken(part, chosen[..i], chosen[i])
    none => 0
  }

  if positions.find(at) is some(i) {
    chosen_leave_the_same(part, obstacles, positions, chosen, at, i)
    chosen_leave_the_same(part, obstacles, positions, chosen, at + 1, i + 1)
    taken_is_the_drop(part, obstacles, at)
    taken_is_the_drop(part, chosen, i)
  } else {
    prove every x: Int, y: Int {
      not (part.has(x, y) and is_clear(obstacles[..at], x, y) and obstacles[at].hides(x, y))
    }
  }
}
