// Which orientations both searches may skip for their first piece.
import ./answer { Answer, Tile, fill, is_joined, owner_covers, place_of, silhouette, solves }
import ./cut { Puzzle }
import ./moves { Motion, Orientation }
import ./shape { Place, Shape, places }

// If the other silhouette is symmetric, turning it over or around gives the same pieces with other
// moves. So of the orientations in which it looks the same from here, only one is needed.
pub fn needed_orientations(puzzle: Puzzle, is_from_first: Bool) -> List<Orientation> {
  spec side = Int(not is_from_first)
  claim every answer: Answer {
    every square in 0..answer.square_count() {
      if answer.puzzle == puzzle and answer.side(square) == side {
        any twin: Answer { is_twin(twin, answer, square, result) }
      }
    }
  } by {
    has_a_twin(answer, square, result)
  }

  var looks = List<Shape>(), needed = List<Orientation>()
  ways = moves.orientations(puzzle.is_one_sided)
  for at, way in ways {
    invariant looks.size == needed.size
    invariant every i, kept in needed {
      ways.has(kept) and looks_like(puzzle, side, kept, looks[i])
    }

    invariant every done in ways[..at] {
      any kept in needed { look_alike(puzzle, side, done, kept) }
    }

    look = if is_from_first {
      way.inverse().shape_of(puzzle.second.squares)
    } else {
      way.shape_of(puzzle.first.squares)
    }

    prove looks_like(puzzle, side, way, look) and look_alike(puzzle, side, way, way)
    if not looks.has(look) {
      looks.push(look)
      needed.push(way)
    }
  }

  needed
}

// A twin has as many pieces, and the one that has the square is in one of these orientations.
pub spec fn is_twin(twin: Answer, answer: Answer, square: Int, ways: [Orientation]) -> Bool {
  twin.puzzle == answer.puzzle
    and twin.tiles.size == answer.tiles.size
    and twin.owner(square) >= 0
    and ways.has(twin.way(twin.owner(square)))
}

spec fn looks_like(puzzle: Puzzle, side: Int, way: Orientation, look: Shape) -> Bool {
  opaque

  any motion: Motion {
    motion.way == seen_from(side, way)
      and motion.lays(silhouette(puzzle, 1 - side), places(look.squares))
  }
}

spec fn seen_from(side: Int, way: Orientation) -> Orientation {
  if side == 0 { way.inverse() } else { way }
}

spec fn look_alike(puzzle: Puzzle, side: Int, a: Orientation, b: Orientation) -> Bool {
  opaque

  any look: Shape {
    looks_like(puzzle, side, a, look) and looks_like(puzzle, side, b, look)
  }
}

proof fn has_a_twin(answer: Answer, square: Int, ways: [Orientation]) {
  require 0 <= square < answer.square_count()

  spec puzzle = answer.puzzle
  spec side = answer.side(square)
  spec way = answer.way(answer.owner(square))

  require any kept in ways { look_alike(puzzle, side, way, kept) }
  require every kept in ways { not (puzzle.is_one_sided and kept.is_flipped) }

  claim any twin: Answer { is_twin(twin, answer, square, ways) }

  kept = ways.first_where(other => look_alike(puzzle, side, way, other)) else way
  has_a_symmetry(puzzle, side, way, kept)
  far = silhouette(puzzle, 1 - side)
  prove every symmetry: Motion {
    if symmetry.lays(far, far)
        and symmetry.way == seen_from(side, way).then(seen_from(side, kept).inverse()) {
      any twin: Answer { is_twin(twin, answer, square, ways) }
    }
  } by {
    symmetry_reorients(side, way, kept)
    symmetry_keeps_solving(answer, 1 - side, symmetry)
    found = Answer.of(puzzle, answer.tiles.map(tile => moved(tile, 1 - side, symmetry)))
    owner_covers(found, square, answer.owner(square))
    moved_covers(answer.tiles[answer.owner(square)], 1 - side, symmetry, place_of(puzzle, square))
  }
}

proof fn has_a_symmetry(puzzle: Puzzle, side: Int, a: Orientation, b: Orientation) {
  require look_alike(puzzle, side, a, b)

  spec far = silhouette(puzzle, 1 - side)
  claim any symmetry: Motion {
    symmetry.lays(far, far)
      and symmetry.way == seen_from(side, a).then(seen_from(side, b).inverse())
  }

  prove every look: Shape {
    every there: Motion {
      every back: Motion {
        if there.lays(far, places(look.squares)) and back.lays(far, places(look.squares)) {
          there.then(back.inverse()).lays(far, far)
        }
      }
    }
  }
}

proof fn symmetry_reorients(side: Int, way: Orientation, kept: Orientation) {
  spec turn = seen_from(side, way).then(seen_from(side, kept).inverse())
  claim kept == if side == 0 { way.then(turn) } else { turn.inverse().then(way) }
  claim turn.is_flipped == (way.is_flipped != kept.is_flipped)
}

// Moves a tile in one arrangement, and leaves it where it was in the other.
spec fn moved(tile: Tile, side: Int, motion: Motion) -> Tile {
  if side == 0 {
    Tile { places: motion.carry_all(tile.places), motion: motion.inverse().then(tile.motion) }
  } else {
    Tile { places: tile.places, motion: tile.motion.then(motion) }
  }
}

proof fn moved_covers(tile: Tile, side: Int, motion: Motion, at: Place) {
  require 0 <= side <= 1

  spec after = moved(tile, side, motion)
  claim after.covers(side, at) == tile.covers(side, motion.inverse().carry(at))
  claim after.covers(1 - side, at) == tile.covers(1 - side, at)
}

proof fn moved_is_allowed(puzzle: Puzzle, tile: Tile, side: Int, motion: Motion) {
  require tile.is_allowed(puzzle), not (puzzle.is_one_sided and motion.way.is_flipped)
  claim moved(tile, side, motion).is_allowed(puzzle)

  prove every a: Place {
    every b: Place {
      motion.carry(a).is_beside(motion.carry(b)) == a.is_beside(b)
        and (motion.carry(a) == motion.carry(b)) == (a == b)
    }
  }

  unfold is_joined(tile.places)
}

proof fn symmetry_keeps_solving(answer: Answer, side: Int, symmetry: Motion) {
  spec puzzle = answer.puzzle
  spec tiles = answer.tiles.map(tile => moved(tile, side, symmetry))

  require 0 <= side <= 1, symmetry.lays(silhouette(puzzle, side), silhouette(puzzle, side))
  require not (puzzle.is_one_sided and symmetry.way.is_flipped)

  claim solves(puzzle, tiles)

  prove every at, tile in tiles { tile.is_allowed(puzzle) } by {
    moved_is_allowed(puzzle, answer.tiles[at], side, symmetry)
  }

  prove every seen in 0..2 {
    every at: Place {
      tiles.count(tile => tile.covers(seen, at)) == Int(silhouette(puzzle, seen).has(at))
    }
  } by {
    from = if seen == side { symmetry.inverse().carry(at) } else { at }
    prove every i, tile in tiles {
      tile.covers(seen, at) == answer.tiles[i].covers(seen, from)
    } by {
      moved_covers(answer.tiles[i], side, symmetry, at)
    }

    prove tiles.count(tile => tile.covers(seen, at))
      == answer.tiles.count(tile => tile.covers(seen, from))
  }
}
