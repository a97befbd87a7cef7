import ./helpers { piece_of }
import ./sample_cuts { halved_bar, lettered_cut }

const bar_and_block: Str = embed "golden/bar_and_block.svg"
const nested_bar_and_block: Str = embed "golden/nested_bar_and_block.svg"

test "the page has the pieces and then the trays, at true scale" {
  template = Template.of(halved_bar(), Sizes { square: 10, play: 0.2 })
  expect template.svg() == bar_and_block
  expect template.summary() == "160 by 50 mm, with 633.2 mm to cut"
}

test "a nested page has just the trays, with the pieces and their names in the first" {
  template = Template.of(halved_bar(), Sizes { square: 10, play: 0.2 }, is_nested: true)
  expect template.svg() == nested_bar_and_block
  expect template.summary() == "115 by 50 mm, with 633.2 mm to cut"
}

test "nested with no play, the silhouette's outline counts once in the length" {
  sizes = Sizes { square: 10, play: 0 }
  expect Template.of(halved_bar(), sizes).summary() == "160 by 50 mm, with 630 mm to cut"
  expect Template.of(halved_bar(), sizes, is_nested: true).summary()
    == "115 by 50 mm, with 530 mm to cut"
}

test "a hole leaves a loose bit in each tray that has it" {
  // With no play it would be 12,000. In each tray, the play adds 0.08 and each hole loses as much.
  expect Template.of(lettered_cut("AAAAA/A.A.A/AAAAA"), Sizes { square: 100, play: 0.01 }).summary()
    == "1,920 by 510 mm, with 11,999.84 mm to cut and 4 loose bits"
}

test "a name is in its piece's first square in reading order" {
  hook = piece_of([(0, 1), (1, 1), (2, 1), (2, 0)])
  expect label("A", hook, 12) == Label { name: "A", x: 30, y: 8, font_size: 6 }
}

test "a name fits its square, even if each letter is as wide and as tall as its font" (
  side: SideLength,
) {
  for name in ["W", "WW", "WWW"] {
    placed = label(name, piece_of([(0, 0)]), side)
    width = placed.font_size * name.size
    expect width <= placed.x * 2 <= side * 2 - width
    expect 0 < placed.font_size <= placed.y < side
  }
}
