// Follows what comes loose as a template is cut. It shares no code with lines.stet.
import ./lines { Line }
import ./sizes { Mm }

// Cuts the lines in order, and returns those that leave no wood beside some part of them joined to
// the sheet. That also finds a line that closes a loop and then runs on inside it. The sheet is a
// grid of tiles, with a border at each place where a line lies or ends.
pub fn cut_in_loose_wood(lines: [Line]) -> List<Line> {
  stops = Set.of(lines.flat_map(line => [line.level, line.from, line.to])).keys().sorted()
  var parted = Set<(Tile, Tile)>(), loose = List<Line>()
  for line in lines {
    pairs = tiles_beside(line, stops)
    for (a, b) in pairs { parted.extend([(a, b), (b, a)]) }
    sheet = joined_to_sheet(parted, stops.size)
    if not pairs.all(((a, b)) => sheet.has(a) or sheet.has(b)) { loose.push(line) }
  }

  loose
}

data Tile { x: Int, y: Int }

fn tiles_beside(line: Line, stops: [Mm]) -> List<(Tile, Tile)> {
  level = stops.count(stop => stop < line.level)
  first = stops.count(stop => stop <= line.from)
  List.filled_by(stops.count(stop => line.from <= stop < line.to), i => match line.direction {
    :across => (Tile { x: first + i, y: level }, Tile { x: first + i, y: level + 1 })
    :down => (Tile { x: level, y: first + i }, Tile { x: level + 1, y: first + i })
  })
}

fn joined_to_sheet(parted: Set<(Tile, Tile)>, last: Int) -> Set<Tile> {
  var waiting: List<Tile> = [Tile { x: 0, y: 0 }], joined = Set.of(waiting)
  while waiting.pop() is some(tile) {
    for (right, down) in [(-1, 0), (1, 0), (0, -1), (0, 1)] {
      next = Tile { x: tile.x + right, y: tile.y + down }
      is_on_sheet = 0 <= next.x <= last and 0 <= next.y <= last
      if is_on_sheet and not joined.has(next) and not parted.has((tile, next)) {
        joined.add(next)
        waiting.push(next)
      }
    }
  }

  joined
}
