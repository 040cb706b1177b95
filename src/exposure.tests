const banner = Rect.at(0, 0, 10, 10)

fn cover(rect: Rect) -> Obstacle { Obstacle { effect: :cover, rect } }
fn clip(rect: Rect) -> Obstacle { Obstacle { effect: :clip, rect } }

expect measure(banner, []) == Exposure { visible: 100, hidden: [] }

test "a pixel under two covers goes to the first" {
  header = cover(Rect.at(0, 0, 10, 4))
  popup = cover(Rect.at(5, 2, 20, 5))
  expect measure(banner, [header, popup]) == Exposure { visible: 45, hidden: [40, 15] }
  expect measure(banner, [popup, header]) == Exposure { visible: 45, hidden: [25, 30] }
  expect measure(banner, [header, header]) == Exposure { visible: 60, hidden: [40, 0] }
}

test "a clip hides what's outside it, and an empty one hides everything" {
  expect measure(banner, [clip(Rect.at(-3, 6, 8, 20))]) == Exposure { visible: 20, hidden: [80] }
  expect measure(banner, [clip(Rect.at(5, 5, 0, 0))]) == Exposure { visible: 0, hidden: [100] }
}

type Small = Int where 0 <= it <= 8
data Shape { x: Small, y: Small, width: Small, height: Small }

fn Shape.rect(self) -> Rect { Rect.at(@x - 2, @y - 2, @width, @height) }

fn Shape.holds(self, x: Int, y: Int) -> Bool { @x <= x < @x + @width and @y <= y < @y + @height }

test "agrees with looking at each pixel" (target: Shape, others: List<(Effect, Shape)>) {
  var expected = Exposure { visible: 0, hidden: List.filled(others.size, 0) }
  for x in 0..16 {
    for y in 0..16 {
      if not target.holds(x, y) { continue }
      match others.find_where(((effect, shape)) => shape.holds(x, y) == (effect is :cover)) {
        some(first) => expected.hidden[first] += 1
        none => expected.visible += 1
      }
    }
  }

  obstacles = others.map(((effect, shape)) => Obstacle { effect, rect: shape.rect() })
  expect measure(target.rect(), obstacles) == expected

  // Small limits make even these banners be counted in halves, down to single pixels.
  for most_pieces in 0..4 {
    expect measure(target.rect(), obstacles, most_pieces) == expected
  }
}
