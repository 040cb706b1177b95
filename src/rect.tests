const square = Rect.at(0, 0, 10, 10)

expect Rect.at(-5, -5, 20, 3).area() == 60
expect square.overlap(Rect.at(7, -2, 10, 5)) == Rect.at(7, 0, 3, 3)

test "rectangles that only touch, or are empty, don't overlap" {
  other = each(Rect.at(10, 0, 5, 5), Rect.at(0, -5, 5, 5), Rect.at(3, 3, 0, 4))
  expect square.overlap(other) is none
}

test "a hole leaves a piece on each side that it doesn't reach" {
  expect square.around(square).is_empty()
  expect square.around(Rect.at(0, 0, 10, 4)) == [Rect.at(0, 4, 10, 6)]
  expect square.around(Rect.at(2, 3, 4, 5)).map(piece => piece.area()) == [30, 10, 20, 20]
}
