# dissect

This command is for puzzle makers. It cuts one grid silhouette into a few connected pieces that
rearrange into another, and draws the best cuts that it finds. It can also write a template for a laser
cutter.

## Finding a cut
Draw each silhouette in a text file, with `#` for a square and a period or a space for a gap. The two
need the same number of squares, and may have holes or be in several parts. Each may have at most 1,000
squares, and be at most 1,000 across or down, not counting its margin.

    stet build
    tmp/main shapes/teapot.txt shapes/cat.txt --min-size 4 --show 1

```text
Cut 1: 6 pieces
                        ┌───┐                              ┌───┐           ┌───┐
                        │ E │                              │ D │           │ A │
                    ┌───┘   └───┐                          │   └───┬───────┘   │
                    │ E   E   E │                          │ D   D │ A   A   A │
┌───┐       ┌───┬───┘           ├───────────────┬───┐      │       │           │
│ F │       │ B │ E   E   E   E │ A   A   A   A │ C │      │ D   D │ A   A   A │
│   └───┐   │   └───────┐   ┌───┘           ┌───┤   │      │       │           │               ┌───┐
│ F   F │   │ B   B   B │ E │ A   A   A   A │   │ C │      │ D   D │ A   A   A │               │ C │
└───┐   └───┤           ├───┘               │   │   │      └───┐   │       ┌───┘               │   │
    │ F   F │ B   B   B │ A   A   A   A   A │   │ C │          │ D │ A   A │                   │ C │
    └───┐   └───┐       ├───────────────────┴───┘   │          │   │   ┌───┼───────┐           │   │
        │ F   F │ B   B │ C   C   C   C   C   C   C │          │ D │ A │ B │ F   F │           │ C │
        └───┬───┘       ├───────────────┬───────────┘          ├───┴───┘   ├───┐   └───┐       │   │
            │ B   B   B │ D   D   D   D │                      │ B   B   B │ E │ F   F │       │ C │
            └───┬───────┘           ┌───┘                      │           │   └───┐   └───┐   │   │
                │ D   D   D   D   D │                          │ B   B   B │ E   E │ F   F │   │ C │
                └───────────────────┘                          │       ┌───┘       └───┐   │   │   │
                                                               │ B   B │ E   E   E   E │ F │   │ C │
                                                               │       └───┐       ┌───┴───┴───┘   │
                                                               │ B   B   B │ E   E │ C   C   C   C │
                                                               └───────────┴───────┴───────────────┘
 A  13 squares, flipped left to right, then turned a quarter clockwise
 B  12 squares, flipped left to right
 C  10 squares, flipped left to right, then turned a quarter counterclockwise
 D  9 squares, turned a quarter counterclockwise
 E  9 squares, turned a quarter clockwise
 F  7 squares, turned halfway round

Tried 400,000,768 overlays. Any cut needs at least 5 pieces, and more --effort may find one with fewer than 6.
```

The best cut has the fewest pieces, and then the largest smallest piece. The last line says whether a
cut with fewer pieces may exist. Even if none does, a higher `--min-size` may find a larger smallest
piece.

| Option | What it does |
|-|-|
| `-m`, `--min-size N` | Every piece has at least N squares. The default is 1. |
| `--one-sided` | No piece is flipped over. |
| `-n`, `--show N` | It draws up to N cuts. The default is 3, and another N can give another Cut 1. |
| `-e`, `--effort N` | It tries about N million overlays. The default usually takes a few seconds. |
| `--seed N` | It tries a different search. The same arguments always give the same cuts. |
| `--width N` | The page has N columns. The default is the terminal's width, or else 100. |

It exits with 0 if it found a cut, 1 if it didn't, 2 for bad input, and 3 if its answer or its template
couldn't be written.

## From two drawings to a template
1. Find a cut that you like, as above.
2. Run the same command with `--template` and a name that ends in `.svg`. Keep the other options as
   they were, even `--show`. This replaces any file of that name, unless it's one of your drawings.

       tmp/main shapes/teapot.txt shapes/cat.txt --min-size 4 --show 1 --template t.svg

   The template has the pieces, and a tray for each silhouette. Just above the last line, it says:

       Wrote Cut 1 to t.svg: 420 by 130 mm, with 2,851.6 mm to cut and 1 loose bit.

3. Open t.svg in the cutter's program, at true scale. Engrave the blue names, and cut the red hairlines
   in the file's order, so that no line runs through wood that has come loose. Nothing is allowed for
   the width of the beam.
4. Glue down the loose bits. Each hole in a silhouette, such as the teapot's handle, leaves one in its
   tray.

| Option | What it does |
|-|-|
| `--pick N` | The template is of Cut N, which can't be above `--show`. The default is 1. |
| `--square MM` | A square's side is this many millimetres, from 2 to 100. The default is 10. |
| `--play MM` | A tray has this much slack, from 0 to less than half a square. The default is 0.2. |
| `--nest` | The pieces are cut out of the first tray's opening, to save wood. |

## Large puzzles
**On a large puzzle, Cut 1 can have several times too many pieces.** One puzzle of 400 squares gives 26
pieces by default, but 4 with `--min-size 10` or with `--effort 300`. A higher `--min-size` may also
find no cut at all, so try a few.

**Time and memory grow quickly above about 200 squares,** most of all for thin or scattered
silhouettes. On four cores, a run over 255 squares usually takes ten or twenty seconds. A lower effort
doesn't save memory. These peaks were measured at 1,000 squares:

| Silhouettes | Peak memory |
|-|-|
| Rectangles at least 4 squares thick | under 200 MB |
| Rectangles at least 2 squares thick | under 650 MB |
| Two lines, straight or bent | about 2.4 GB |
| A checkerboard, or squares scattered over the largest box | up to 4.8 GB, in 30 seconds |

## What's proved and what's tested
**These rules are proved** for every puzzle, once the options have been read.
- The puzzle that's solved is the one that you drew, with your minimum size and your material. A
  drawing is only refused if it can't be read, has no square, has a stray symbol, is over the limit or
  differs from the other in area. One that's over the limit is never searched.
- When it says that no cut has fewer than N pieces, that any cut needs at least N, or that there's no
  cut, that's so. It only says "No cut has fewer than N" if Cut 1 has N pieces.
- The cuts that are drawn have the same number of pieces, and come best first. None has two pieces that
  share an edge in the first silhouette, and that your material lets you move as one.
- The pictures show the cut that was found. Each piece has its own name and outline, and is listed with
  its true size, flip and turn. You're warned just if the pictures are wider than the page, which they
  only are if the names wouldn't fit otherwise.
- A template's lines follow just the edges of the picked cut's pieces and of the trays, at your size
  and with your play, and no stretch is cut twice. That's so with `--nest` too.
- A template is only saved whole, and only once the system has said that the file is neither drawing.
  The `Wrote` line is only printed after that. If a template that you asked for isn't saved, you get a
  message on standard error.
- It exits with 0 only if it drew a cut and saved any template that you asked for, and with 1 only if
  it drew no cut.

The claims to read are in src/main.stet and the steps that it calls, and in src/cut.stet, src/page.stet
and src/wood.stet.

**These rules are checked on every run,** before a cut is drawn, by a check that's proved right. The
pieces fill both silhouettes with no gap or overlap. Each is joined along full edges and has the minimum
size, and none is flipped if the material is one-sided.

The proofs also lean on a few other steps that are checked each time, where a slip would stop
the program before it printed anything. They don't rule out such a stop, or bound the time or the
memory. Nor do they say that a cut is found, so a search that gave up at once would meet them.

**The rest is only tested.**
- Tests compare the search with two other solvers and with planted cuts, to see that it finds good
  cuts and rules out as much as it should. They also check which cuts count as the same, and that the
  effort limits the time.
- A faster search takes most puzzles of up to 255 squares. Tests check that it gives just what the
  plain one does.
- Tests cover reading the options, splitting a drawing into lines, the terminal's width and colors, and
  the words and numbers in each message and in the last line.
- Scripts read the pictures and the templates back. A template's SVG text, layout, names and loose bits
  are only tested, and so is the order of cutting, which keeps lines out of loose wood.
- Tests check that a drawing is known by any path or link. On a simulated disk that fills up, fails or
  loses its power, they check that the file is left as it was or is the whole new template.
