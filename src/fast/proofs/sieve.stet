part of sieve

spec fn is_holder<n>(grid: Grid<n>, patches: Patches<n>, id: Int, square: Int) -> Bool {
  patches.is_usable(grid, id) and patches.squares[id].holds(square)
}

// The patch is in the list, after only earlier ones.
spec fn is_ranked(holders: [PatchId], count: Int, id: Int) -> Bool {
  any rank in 0..min(count, holders.size) {
    holders[rank] == id and every at in 0..rank { holders[at] < id }
  }
}

spec fn square_for(row: Int) -> Int { 64 * (row / rows_per_word) + row % rows_per_word - 1 }

// The first few probes' lanes and rows are for the same squares. No byte's low lanes are used.
spec fn Probes.are_set(self, n: Int, count: Int) -> Bool {
  (every group in 0..8 {
    every at in 0..3 { @lookup.is_blank(8 * group + at) }
  })
    and every group in 0..group_count {
      every at in 0..group_size {
        if group_size * group + at < count {
          is_probe(@lookup.lane(8 * group + 3 + at), @rows[group_size * group + at], n)
        }
      }
    }
}

spec fn is_probe(lane: Lane, row: Int, n: Int) -> Bool {
  opaque

  0 <= square_for(row) < 128 * n
    and row_for(square_for(row)) == row
    and lane.is_for(square_for(row))
}

spec fn Choice.leaves<n>(self, probes: Lookup, left: Board<n>) -> Bool {
  opaque

  @size == max(left.half(0).members().size, left.half(1).members().size) and every group in 0..8 {
    every bit in 0..8 {
      has_bit(@missed[group], bit) == probes.lane(8 * group + bit).finds(left.words)
    }
  }
}

proof fn bytes_have_the_bits(word: u64) {
  claim every group in 0..8 {
    every bit in 0..8 {
      has_bit(word.le_bytes()[group], bit) == has_bit(word, 8 * group + bit)
    }
  }
}

spec fn has_choice<n>(
  choices: [Choice],
  count: Int,
  rank: Int,
  probes: Lookup,
  left: Board<n>,
) -> Bool {
  any at in 0..min(count, choices.size) {
    choices[at].rank == rank and choices[at].leaves(probes, left)
  }
}

spec fn is_between(choices: [Choice], from: Int, to: Int, choice: Choice) -> Bool {
  any at in max(from, 0)..min(to, choices.size) { choices[at] == choice }
}

// The cover is large enough, and is in the row of each probe that the choice misses.
spec fn Choice.passes<n>(self, patches: Patches<n>, rows: [u16; probe_count], cover: Int) -> Bool {
  opaque

  claim if result {
    cover < block_size * patches.holders.size and @is_small_enough(patches, cover)
  }

  patches.is_in_row(0, cover)
    and @is_small_enough(patches, cover)
    and every group in 0..group_count {
      @missed[group] % 8 == 0 and every at in 0..group_size {
        if has_bit(@missed[group], 3 + at) {
          patches.is_in_row(rows[group_size * group + at], cover)
        }
      }
    }
}

spec fn Choice.is_small_enough<n>(self, patches: Patches<n>, cover: Int) -> Bool {
  0 <= cover < patches.sizes.size and every id in 0..cover + 1 { patches.sizes[id] >= @size }
}

proof fn promising_choice_passes<n>(
  grid: Grid<n>,
  patches: Patches<n>,
  probes: Probes,
  choices: [Choice],
  rank: Int,
  id: Int,
  gaps: Board<n>,
) {
  require probes.are_set(n, probe_count), patches.is_usable(grid, id)

  spec left = gaps.without(patches.squares[id])

  require has_choice(choices, choices.size, rank, probes.lookup, left),
    any cover: Int { is_cover(patches, cover, left, 0) }

  claim any choice in choices {
    choice.rank == rank and any cover: Int { choice.passes(patches, probes.rows, cover) }
  }

  prove every choice in choices {
    every cover: Int {
      if choice.leaves(probes.lookup, left) and is_cover(patches, cover, left, 0) {
        choice.passes(patches, probes.rows, cover)
      }
    }
  } by {
    cover_has_missed_probes(patches, probes, choice, left, cover)
  }
}

proof fn cover_has_missed_probes<n>(
  patches: Patches<n>,
  probes: Probes,
  choice: Choice,
  left: Board<n>,
  cover: Int,
) {
  require probes.are_set(n, probe_count),
    choice.leaves(probes.lookup, left),
    is_cover(patches, cover, left, 0)
  claim choice.passes(patches, probes.rows, cover)

  prove every group in 0..group_count { choice.missed[group] % 8 == 0 } by {
    prove every bit in 0..3 { not has_bit(choice.missed[group], bit) }
  }

  prove every group in 0..group_count {
    every at in 0..group_size {
      if has_bit(choice.missed[group], 3 + at) {
        patches.is_in_row(probes.rows[group_size * group + at], cover)
      }
    }
  } by {
    (lane, row) = (probes.lookup.lane(8 * group + 3 + at), probes.rows[group_size * group + at])
    prove is_probe(lane, row, n) and lane.finds(left.words)
  }
}

spec fn has_all_common(held: Row, rows: [Row; group_size], subset: Int) -> Bool {
  every k in 0..row_words {
    every bit in 0..64 {
      if is_common(rows, subset, k, bit) { has_bit(held[k], bit) }
    }
  }
}

spec fn is_common(rows: [Row; group_size], subset: Int, k: Int, bit: Int) -> Bool {
  require 0 <= k < row_words

  every at in 0..group_size {
    if (subset >> at) & 1 == 1 { has_bit(rows[at][k], bit) }
  }
}

// This bit of a word of the table is for a patch that's in each of its subset's rows.
spec fn is_in_subset(index: [Row], rows: [u16; probe_count], word: Int, bit: Int) -> Bool {
  opaque

  0 <= word < words_per_group * group_count and every at in 0..group_size {
    if ((word % words_per_group / row_words) >> at) & 1 == 1 {
      index.get(rows[group_size * (word / words_per_group) + at]) is some(row)
        and has_bit(row[word % row_words], bit)
    }
  }
}

spec fn has_subsets(holding: Subsets, index: [Row], rows: [u16; probe_count], end: Int) -> Bool {
  every word in 0..min(end, holding.size) {
    every bit in 0..64 {
      if is_in_subset(index, rows, word, bit) { has_bit(holding[word], bit) }
    }
  }
}

spec fn Choice.is_held(self, holding: Subsets, k: Int, bit: Int) -> Bool {
  require 0 <= k < row_words

  every group in 0..group_count {
    has_bit(holding[words_per_group * group + Int(@missed[group]) + k], bit)
  }
}

proof fn cover_is_in_subsets<n>(
  patches: Patches<n>,
  rows: [u16; probe_count],
  holding: Subsets,
  choice: Choice,
  cover: Int,
) {
  require choice.passes(patches, rows, cover),
    has_subsets(holding, patches.holders[cover / block_size], rows, words_per_group * group_count)
  claim choice.is_held(holding, cover / 64 % row_words, cover % 64)

  unfold choice.passes(patches, rows, cover)
  prove every group in 0..group_count {
    is_in_subset(
      patches.holders[cover / block_size],
      rows,
      words_per_group * group + Int(choice.missed[group]) + cover / 64 % row_words,
      cover % 64,
    )
  } by {
    missed = choice.missed[group]
    word = words_per_group * group + Int(missed) + cover / 64 % row_words
    prove word / words_per_group == group
      and word % row_words == cover / 64 % row_words
      and word % words_per_group / row_words == Int(missed) / 8
    prove every at in 0..group_size {
      (((Int(missed) / 8) >> at) & 1 == 1) == has_bit(missed, 3 + at)
    }
  }
}
