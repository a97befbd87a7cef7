// Why a flood that takes a run at a time reaches all of a piece, in the first silhouette.
part of grid

spec fn Grid.touch<n>(self, a: Int, b: Int) -> Bool {
  opaque

  @all.holds(a)
    and @all.holds(b)
    and max(a, b) < 64 * n
    and are_neighbors(@puzzle, @to_plain(a), @to_plain(b))
}

// Nothing more of the region is beside what's been reached.
pub spec fn Grid.is_closed<n>(self, reached: Half<n>, region: Half<n>) -> Bool {
  region.includes(reached) and every from: Int {
    every to: Int {
      if reached.holds(from) and @touch(from, to) and region.holds(to) { reached.holds(to) }
    }
  }
}

pub proof fn flood_reaches_piece<n>(
  grid: Grid<n>,
  answer: Answer,
  start: Int,
  region: Half<n>,
  reached: Half<n>,
) {
  require grid.is_for(answer),
    grid.is_closed(reached, region),
    reached.holds(start),
    grid.all.holds(start)

  spec piece = grid.owner(answer, start)

  require grid.has_piece(region, answer, piece)

  claim grid.has_piece(reached, answer, piece)

  square_has_a_number(grid, answer, start)
  numbers = answer.squares(piece, 0).filter(number => reached.holds(grid.from_plain(number)))
  prove every from in answer.squares(piece, 0) {
    every to in answer.squares(piece, 0) {
      if numbers.has(from) and are_neighbors(answer.puzzle, from, to) { numbers.has(to) }
    }
  } by {
    number_has_a_square(grid, answer, from)
    number_has_a_square(grid, answer, to)
    prove grid.touch(grid.from_plain(from), grid.from_plain(to))
  }

  piece_holds_together(answer, grid.to_plain(start), numbers)
  prove every square in 0..64 * n {
    if grid.owner(answer, square) == piece { reached.holds(square) }
  } by {
    square_has_a_number(grid, answer, square)
    prove numbers.has(grid.to_plain(square))
  }
}

// A neighbor is either linked to the square, or among those of any run that the square is in.
spec fn Grid.leads_to<n>(self, square: Int, neighbor: Int) -> Bool {
  opaque

  if not 0 <= square < 64 * n { return false }
  (k, bit) = (square / 64, square % 64)
  ((square - neighbor).abs() == 1
      and 0 <= neighbor - 64 * k < 64
      and @links.holds(min(square, neighbor)))
    or every low in 0..bit + 1 {
      every high in bit..64 {
        if every linked in 64 * k + low..64 * k + high { @links.holds(linked) } {
          @beside_runs[0][k][low].holds(neighbor) != @beside_runs[0][k][high + 1].holds(neighbor)
        }
      }
    }
}

spec fn Grid.has_runs<n>(self) -> Bool {
  opaque

  every a: Int {
    every b: Int {
      if @touch(a, b) { @leads_to(a, b) }
    }
  }
}

spec fn Grid.has_checked<n>(self, next_a: Int, next_b: Int) -> Bool {
  require @has_room()

  every a in 0..@area {
    every b in 0..@area {
      if (a < next_a or (a == next_a and b < next_b))
          and @place_of(0, a).is_beside(@place_of(0, b)) {
        @leads_to(@spot(0, a), @spot(0, b))
      }
    }
  }
}

proof fn checked_runs_have_all<n>(grid: Grid<n>) {
  require grid.has_room(), grid.has_numbers(), grid.has_checked(grid.area, 0)
  claim grid.has_runs()

  prove every square: Int {
    index = grid.to_plain(square)
    if grid.all.holds(square) and square < 64 * n {
      0 <= index < grid.area
        and grid.spot(0, index) == square
        and grid.place_of(0, index) == place_of(grid.puzzle, index)
    }
  }
}

// Each square that's left, and is beside one that's been reached, is known to be.
spec fn Grid.has_spread<n>(self, region: Half<n>, left: Half<n>, touched: Half<n>) -> Bool {
  region.includes(left) and every from: Int {
    every to: Int {
      if region.holds(from) and not left.holds(from) and @touch(from, to) and left.holds(to) {
        touched.holds(to)
      }
    }
  }
}

spec data Wave<n> { left: Half<n>, touched: Half<n> }

spec fn with_word<n>(half: Half<n>, k: Int, word: u64) -> Half<n> {
  require 0 <= k < n

  var changed = half
  changed.words[k] = word
  changed
}

spec fn run_of(low: Int, high: Int) -> u64 {
  require 0 <= low < 64, 0 <= high < 64

  (u64.max_value() <<% low) & (u64.max_value() >> (63 - high))
}

// These bits are linked to each other, and to no more.
spec fn is_whole_run(links: u64, low: Int, high: Int) -> Bool {
  0 <= low <= high < 64
    and links & run_of(low, high) == run_of(low, high) & (run_of(low, high) >> 1)
    and ((links & ~run_of(low, high)) <<% 1) & run_of(low, high) == 0
}

proof fn run_around_is_whole(links: u64, waiting: u64) {
  require waiting != 0, links >> 63 == 0

  spec low = 63 - ((~(links <<% 1) & (waiting ^ (waiting -% 1))) | 1).leading_zeros()
  spec ends = ~links & (waiting | (0 -% waiting))
  spec high = ends.trailing_zeros()
  spec run = (ends ^ (ends -% 1)) & (u64.max_value() <<% low)
  claim is_whole_run(links, low, high) and run_of(low, high) == run

  prove 0 <= low <= waiting.trailing_zeros() <= high < 64
  prove ends ^ (ends -% 1) == u64.max_value() >> (63 - high)
  prove links & run == run & (run >> 1) by bits
  prove ((links & ~run) <<% 1) & run == 0 by bits
}

// `done` is some whole runs and the gaps below them, and the rest have these first and last bits.
spec fn are_runs_left(word: u64, links: u64, done: u64, firsts: u64, lasts: u64) -> Bool {
  done & (done +% 1) == 0
    and ((links & done) <<% 1) & ~done == 0
    and firsts == word & ~(links <<% 1) & ~done
    and lasts == word & ~links & ~done
}

proof fn next_run_is_whole(word: u64, links: u64, done: u64, firsts: u64, lasts: u64) {
  require are_runs_left(word, links, done, firsts, lasts),
    firsts != 0,
    links & ~(word & (word >> 1)) == 0

  spec low = firsts.trailing_zeros()
  spec high = (lasts | (1 << 63)).trailing_zeros()
  spec run = (lasts ^ (lasts -% 1)) & (firsts | (0 -% firsts))
  claim is_whole_run(links, low, high) and run_of(low, high) == run
  claim are_runs_left(
    word,
    links,
    lasts ^ (lasts -% 1),
    firsts & (firsts -% 1),
    lasts & (lasts -% 1),
  ) by bits

  prove run != 0 by bits
  prove lasts ^ (lasts -% 1) == u64.max_value() >> (63 - high)
  prove firsts | (0 -% firsts) == u64.max_value() <<% low
  prove 0 <= low <= high < 64
  prove links & run == run & (run >> 1) by bits
  prove ((links & ~run) <<% 1) & run == 0 by bits
}

proof fn run_is_spread_from<n>(
  grid: Grid<n>,
  region: Half<n>,
  before: Wave<n>,
  after: Wave<n>,
  k: Int,
  low: Int,
  high: Int,
) {
  require grid.is_sound(), grid.has_spread(region, before.left, before.touched), 0 <= k < n

  spec links = grid.links.words[k] & region.words[k] & (region.words[k] >> 1)
  spec entries = grid.beside_runs[0][k]

  require is_whole_run(links, low, high)
  require after.left == with_word(before.left, k, before.left.words[k] & ~run_of(low, high))
  require every j in 0..n {
    after.touched.words[j]
      == before.touched.words[j] | (entries[low].words[j] ^ entries[high + 1].words[j])
  }

  claim grid.has_spread(region, after.left, after.touched)

  prove every square in 64 * k..64 * k + 64 {
    bit = square - 64 * k
    has_bit(run_of(low, high), bit) == (low <= bit <= high)
      and if low - 1 <= bit <= high {
        (grid.links.holds(square)
            and region.holds(square)
            and region.holds(square + 1)
            and bit < 63)
          == (low <= bit < high)
      }
  }

  prove every square: Int {
    after.left.holds(square) == (before.left.holds(square) and not low <= square - 64 * k <= high)
  }

  prove every square: Int {
    after.touched.holds(square)
      == (before.touched.holds(square)
        or entries[low].holds(square) != entries[high + 1].holds(square))
  }

  prove grid.has_runs()
  prove every from: Int {
    every to: Int {
      if region.holds(from)
          and low <= from - 64 * k <= high
          and grid.touch(from, to)
          and after.left.holds(to) {
        after.touched.holds(to)
      }
    }
  } by {
    prove from / 64 == k
      and every linked in 64 * k + low..64 * k + high { grid.links.holds(linked) }
  }
}
