// A slow and obvious solver, written from the spec. It lists every way to cut up each silhouette,
// and looks for two that make the same pieces. It shares no code with the search.
import ./cut { Puzzle }

type Cell = (Int, Int)
type Outline = List<Cell>

// For each number of pieces that works, the largest that the smallest of them can be.
pub fn best_sizes(puzzle: Puzzle) -> Map<Int, Int> {
  of_first = ways_to_cut(puzzle.first.squares.map(square => (square.x, square.y)), puzzle)
  of_second = ways_to_cut(puzzle.second.squares.map(square => (square.x, square.y)), puzzle)
  var best = Map<Int, Int>()
  for pieces in of_first.intersection(of_second) {
    smallest = pieces.map(piece => piece.size).min() else panic("there is a piece")
    best[pieces.size] = max(smallest, best.get(pieces.size) else 0)
  }

  best
}

// A subset of the cells is a number with a bit for each. The ways to cut up a subset come from a
// piece that has its lowest cell, and the ways to cut up the rest.
fn ways_to_cut(cells: [Cell], puzzle: Puzzle) -> Set<List<Outline>> {
  var outlines = Map<Int, Outline>(), known = Map<Int, Set<List<Outline>>>()
  for subset in 1..1 << cells.size {
    piece =
      List.filled_by(cells.size, i => i).filter(i => (subset >> i) & 1 == 1).map(i => cells[i])
    if piece.size >= puzzle.min_size and is_connected(piece) {
      outlines[subset] = outline_of(piece, puzzle.is_one_sided)
    }
  }

  known[0] = Set.of([List<Outline>()])
  ways_for((1 << cells.size) - 1, outlines, edit known)
}

fn ways_for(
  subset: Int,
  outlines: Map<Int, Outline>,
  edit known: Map<Int, Set<List<Outline>>>,
) -> Set<List<Outline>> {
  if known.get(subset) is some(ways) { return ways }
  var ways = Set<List<Outline>>()
  for piece, outline in outlines {
    if piece & ~subset != 0 or piece & subset & -subset == 0 { continue }
    for rest in ways_for(subset - piece, outlines, edit known) {
      ways.add((rest + [outline]).sorted())
    }
  }

  known[subset] = ways
  ways
}

fn is_connected(cells: [Cell]) -> Bool {
  var reached: List<Cell> = [cells[0]], at = 0
  while reached.get(at) is some((x, y)) {
    for next in [(x + 1, y), (x - 1, y), (x, y + 1), (x, y - 1)] {
      if cells.has(next) { reached.push_unique(next) }
    }

    at += 1
  }

  reached.size == cells.size
}

// The least of the ways that the piece can lie.
fn outline_of(cells: [Cell], is_one_sided: Bool) -> Outline {
  var turned = copy cells, ways = List<Outline>()
  for _ in 0..4 {
    turned = turned.map(((x, y)) => (y, -x))
    ways.push(from_origin(turned))
    if not is_one_sided { ways.push(from_origin(turned.map(((x, y)) => (y, x)))) }
  }

  ways.min() else panic("there are four ways")
}

fn from_origin(cells: [Cell]) -> Outline {
  sorted = cells.sorted()
  sorted.map(((x, y)) => (x - sorted[0].0, y - sorted[0].1))
}
