// Two pieces that touch, and make the same shape together in both silhouettes, could be one.
import ./cut { Cut, Piece }
import ./moves { Motion }
import ./shape { places }

pub spec fn has_needless_pair(cut: Cut) -> Bool {
  any j in 0..cut.pieces.size {
    any i in 0..j {
      could_be_one(cut.pieces[i], cut.pieces[j], cut.puzzle.is_one_sided)
    }
  }
}

// The motion needn't be either piece's own, and may even swap their places.
spec fn could_be_one(a: Piece, b: Piece, is_one_sided: Bool) -> Bool {
  (any one in a.squares {
    any other in b.squares { one.place().is_beside(other.place()) }
  })
    and any motion: Motion {
      motion.lays(places(a.squares + b.squares), a.moved_places() + b.moved_places())
        and not (is_one_sided and motion.way.is_flipped)
    }
}
