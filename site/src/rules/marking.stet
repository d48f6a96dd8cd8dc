// What a drag over a picture does to its marked area. Points are in the picture's pixels.
import ./picture { Picture }
import ./rect { Rect, covers }

pub data Point { x: Int, y: Int }

// Drawing a new area and pulling a corner are the same thing: one corner is anchored, and the
// opposite one follows the pointer.
pub type Grip = corner(anchor: Point) | body(area: Rect, from: Point)

// What a press takes hold of. A corner is caught from as far away as `reach`.
pub fn grip_at(picture: Picture, point: Point, reach: Int) -> Grip {
  mark = picture.mark else return :corner(point)
  (near_x, far_x) = nearer_first(mark.x, mark.right(), point.x)
  (near_y, far_y) = nearer_first(mark.y, mark.bottom(), point.y)
  if max((point.x - near_x).abs(), (point.y - near_y).abs()) <= reach {
    return :corner(Point { x: far_x, y: far_y })
  }

  // An area that's the whole picture has nowhere to move to, so a drag in it draws a new one.
  is_inside = mark.contains(Rect { x: point.x, y: point.y, width: 0, height: 0 })
  if is_inside and mark != picture.bounds() { :body(mark, point) } else { :corner(point) }
}

fn nearer_first(a: Int, b: Int, to: Int) -> (Int, Int) {
  if (a - to).abs() <= (b - to).abs() { (a, b) } else { (b, a) }
}

pub fn dragged(picture: Picture, grip: Grip, to: Point) -> Picture {
  claim result == Picture { ..picture, mark: result.mark }

  // Every pixel between the anchor and the pointer is marked, whichever way the drag went.
  claim if grip is :corner(anchor) {
    every x in 0..picture.width {
      every y in 0..picture.height {
        if is_between(x, anchor.x, to.x) and is_between(y, anchor.y, to.y) {
          result.mark is some(mark) and covers(mark, x, y)
        }
      }
    }
  }

  // An area that's moved keeps its size, even if it's pushed against an edge.
  claim if grip is :body(area, _) and picture.mark == area {
    result.mark is some(mark) and mark.width == area.width and mark.height == area.height
  }

  match grip {
    :corner(anchor) => {
      (x, y) = (max(min(anchor.x, to.x), 0), max(min(anchor.y, to.y), 0))
      picture.with_mark(x, y, max(anchor.x, to.x) - x, max(anchor.y, to.y) - y)
    }
    :body(area, from) => {
      x = min(area.x + to.x - from.x, picture.width - area.width)
      y = min(area.y + to.y - from.y, picture.height - area.height)
      picture.with_mark(x, y, area.width, area.height)
    }
  }
}

spec fn is_between(pixel: Int, a: Int, b: Int) -> Bool { a <= pixel < b or b <= pixel < a }
