const pier = Picture { id: 1, name: "Pier", width: 300, height: 200 }.with_mark(100, 50, 100, 50)

fn drag(from: (Int, Int), to: (Int, Int)) -> Rect? {
  grip = grip_at(pier, Point { x: from.0, y: from.1 }, 5)
  dragged(pier, grip, Point { x: to.0, y: to.1 }).mark
}

test "a drag outside the area draws a new one, in any direction, as far as the edge" {
  expect drag((50, 150), (-20, 900)) == Rect { x: 0, y: 150, width: 50, height: 50 }
}

test "a drag from a corner keeps the opposite corner" {
  expect drag((103, 48), (10, 20)) == Rect { x: 10, y: 20, width: 190, height: 80 }
}

test "a drag inside moves the area, which stops at the edge without shrinking" {
  expect drag((150, 75), (900, -900)) == Rect { x: 200, y: 0, width: 100, height: 50 }
}

test "a new size keeps the area's place, rounded outward" {
  expect pier.resized(100, 400).mark == Rect { x: 33, y: 100, width: 34, height: 100 }
  expect pier.resized(1, 1).mark == Rect { x: 0, y: 0, width: 1, height: 1 }
}
