// A hole is a group of gaps, joined along edges, that isn't joined that way to the outside.
import ./shape { Shape, Square }

// The rows cover the silhouette's box and one more square on every side.
pub type Holes { pub readonly count: Int, is_in_hole: List<List<Bool>> }

pub fn Holes.of(shape: Shape) -> Holes {
  var gaps = List.filled(shape.height + 2, List.filled(shape.width + 2, true))
  for square in shape.squares { gaps[square.y + 1][square.x + 1] = false }
  erase_group(edit gaps, 0, 0)

  is_in_hole = copy gaps
  var count = 0
  for y in 0..gaps.size {
    for x in 0..gaps[y].size {
      if gaps[y][x] {
        erase_group(edit gaps, x, y)
        count += 1
      }
    }
  }

  Holes { count, is_in_hole }
}

// The place has to be in the silhouette's box, or next to it.
pub fn Holes.has(self, place: Square) -> Bool { @is_in_hole[place.y + 1][place.x + 1] }

fn erase_group(edit gaps: List<List<Bool>>, from_x: Int, from_y: Int) {
  var waiting: List<(Int, Int)> = [(from_x, from_y)]
  while waiting.pop() is some((x, y)) {
    if 0 <= y < gaps.size and 0 <= x < gaps[y].size and gaps[y][x] {
      gaps[y][x] = false
      waiting.extend([(x - 1, y), (x + 1, y), (x, y - 1), (x, y + 1)])
    }
  }
}
