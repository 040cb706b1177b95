// Rectangles of whole pixels.

// Holds the pixels from `left` and `top` up to, but not including, `right` and `bottom`. So two
// rectangles that only touch share no pixel.
pub data Rect { left: Int, top: Int, right: Int, bottom: Int } where left <= right and top <= bottom

pub spec fn Rect.has(self, x: Int, y: Int) -> Bool { @left <= x < @right and @top <= y < @bottom }

pub spec fn Rect.exact_area(self) -> Int { (@right - @left) * (@bottom - @top) }

pub fn Rect.at(x: Int, y: Int, width: Size, height: Size) -> Rect {
  Rect { left: x, top: y, right: x + width, bottom: y + height }
}

pub fn Rect.area(self) -> Int {
  claim result == @exact_area() and result >= 0

  (@right - @left) * (@bottom - @top)
}

// Returns the pixels that both rectangles hold, or none if there are none.
pub fn Rect.overlap(self, other: Rect) -> Rect? {
  claim every x: Int, y: Int {
    (result is some(shared) and shared.has(x, y)) == (@has(x, y) and other.has(x, y))
  }

  left = max(@left, other.left)
  top = max(@top, other.top)
  right = min(@right, other.right)
  bottom = min(@bottom, other.bottom)
  if left < right and top < bottom { Rect { left, top, right, bottom } } else { none }
}

pub fn Rect.encloses(self, inner: Rect) -> Bool {
  @left <= inner.left and inner.right <= @right and @top <= inner.top and inner.bottom <= @bottom
}

// Cuts what's left around a hole into at most four rectangles.
pub fn Rect.around(self, hole: Rect) -> List<Rect> {
  require @encloses(hole)

  // Each pixel outside the hole is in exactly one piece.
  claim every x: Int, y: Int {
    result.count(piece => piece.has(x, y)) == if @has(x, y) and not hole.has(x, y) { 1 } else { 0 }
  }

  var pieces = List<Rect>()
  if @top < hole.top { pieces.push(Rect { ..self, bottom: hole.top }) }
  if @left < hole.left { pieces.push(Rect { ..hole, left: @left, right: hole.left }) }
  if hole.right < @right {
    pieces.push(Rect { ..hole, left: hole.right, right: @right })
  }

  if hole.bottom < @bottom { pieces.push(Rect { ..self, top: hole.bottom }) }
  pieces
}
