# dissect

Cuts one grid silhouette into a few connected pieces that rearrange into another, and draws the best
cuts that it finds in both arrangements. It can also write a template for a laser cutter.

Draw each silhouette in a text file, with `#` for a square and a period or a space for a gap. The two
need the same number of squares. They may have holes, or be in several parts. Each may have at most
1,000 squares, and be at most 1,000 across or down, not counting its margin.

    stet build
    tmp/main shapes/teapot.txt shapes/cat.txt --min-size 4 --show 1

```text
Cut 1: 6 pieces
                        ┌───┐                              ┌───┐           ┌───┐
                        │ E │                              │ D │           │ A │
                    ┌───┘   └───┐                          │   └───┬───────┘   │
                    │ E   E   E │                          │ D   D │ A   A   A │
┌───┐       ┌───┬───┘           ├───────────────┬───┐      │       │           │
│ F │       │ B │ E   E   E   E │ A   A   A   A │ C │      │ D   D │ A   A   A │
│   └───┐   │   └───────┐   ┌───┘           ┌───┤   │      │       │           │               ┌───┐
│ F   F │   │ B   B   B │ E │ A   A   A   A │   │ C │      │ D   D │ A   A   A │               │ C │
└───┐   └───┤           ├───┘               │   │   │      └───┐   │       ┌───┘               │   │
    │ F   F │ B   B   B │ A   A   A   A   A │   │ C │          │ D │ A   A │                   │ C │
    └───┐   └───┐       ├───────────────────┴───┘   │          │   │   ┌───┼───────┐           │   │
        │ F   F │ B   B │ C   C   C   C   C   C   C │          │ D │ A │ B │ F   F │           │ C │
        └───┬───┘       ├───────────────┬───────────┘          ├───┴───┘   ├───┐   └───┐       │   │
            │ B   B   B │ D   D   D   D │                      │ B   B   B │ E │ F   F │       │ C │
            └───┬───────┘           ┌───┘                      │           │   └───┐   └───┐   │   │
                │ D   D   D   D   D │                          │ B   B   B │ E   E │ F   F │   │ C │
                └───────────────────┘                          │       ┌───┘       └───┐   │   │   │
                                                               │ B   B │ E   E   E   E │ F │   │ C │
                                                               │       └───┐       ┌───┴───┴───┘   │
                                                               │ B   B   B │ E   E │ C   C   C   C │
                                                               └───────────┴───────┴───────────────┘
 A  13 squares, flipped left to right, then turned a quarter clockwise
 B  12 squares, flipped left to right
 C  10 squares, flipped left to right, then turned a quarter counterclockwise
 D  9 squares, turned a quarter counterclockwise
 E  9 squares, turned a quarter clockwise
 F  7 squares, turned halfway round

Tried 400,000,768 overlays. Any cut needs at least 5 pieces, and more --effort may find one with fewer than 6.
```

On a terminal with 256 colors, the pieces are colored, unless `NO_COLOR` is set.

| Option | What it does |
|-|-|
| `-m`, `--min-size N` | Every piece has at least N squares. The default is 1. |
| `--one-sided` | No piece is flipped over. |
| `-n`, `--show N` | Draws up to N different cuts, all with the fewest pieces found. The default is 3. Another N can give other cuts, even for Cut 1. |
| `-e`, `--effort N` | Tries about N million overlays. On four cores, the default usually takes a second or two, or some ten seconds over 255 squares. Thin or scattered silhouettes can take twenty. |
| `--seed N` | Tries a different search. The same arguments always give the same cuts. |
| `--width N` | The page has N columns. The default is the terminal's width, or else 100. |
| `--template FILE` | Also writes a template of a cut. FILE has to end in `.svg`, and can't be one of the drawings. |
| `--pick N` | The template is of Cut N, which can't be above `--show`. The default is 1. |
| `--square MM` | A square's side in the template, from 2 to 100. The default is 10. |
| `--play MM` | The slack in a tray, from 0 to less than half a square. The default is 0.2. |
| `--nest` | The template's pieces are cut out of the first tray's opening, to save wood. It needs `--template`. |

The best cut has the fewest pieces, and then the largest smallest piece. The runners-up needn't be the
next best that exist: other ways to share out the squares under the same moves are skipped unless
they're better.

A square is 3 columns wide between its outlines. If the wider picture doesn't fit the page, both get
squares of 2 columns, or else of 1, but never too few for the longest name. If that's still too wide,
they're drawn whole, and standard error says `dissect: the pictures need N columns`.

It exits with 0 if it found a cut, 1 if it didn't, 2 for bad input, and 3 if its answer or its
template couldn't be written.

## From two drawings to a template
1. Draw the two silhouettes, as in shapes/teapot.txt and shapes/cat.txt.
2. Look at the cuts, and choose one:

       tmp/main shapes/teapot.txt shapes/cat.txt --min-size 4

3. Run the same command again with the template's options, which don't change the cuts. Keep the other
   options as they were, even `--show`. Lengths are in millimetres, with at most two decimals.

       tmp/main shapes/teapot.txt shapes/cat.txt --min-size 4 --template t.svg --pick 1 --square 10 --play 0.2

   Just above the last line, it says:

       Wrote Cut 1 to t.svg: 420 by 130 mm, with 2,891.6 mm to cut and 1 loose bit.

4. Open t.svg in the cutter's program, at true scale. Engrave the blue names, and cut the red lines in
   the file's order. They're hairlines, so a viewer may show them faintly.
5. Glue down the loose bits. Each hole in a silhouette leaves one in its tray, as the teapot's handle
   does.

The template has three groups that you can move, in a row and 5 mm apart. `pieces` is the first
silhouette, cut as in its picture, with each piece's name in its first square. `first-tray` and
`second-tray` are rectangles, one square larger than their silhouette's box on every side. Each opening
is the silhouette, with its squares grown by the play. Nothing is allowed for the width of the beam.

In each group, the lines between pieces and round holes come first, mixed together. Then comes the
rest of the outline, and then a tray's rectangle. In that order, no line runs through wood that has
already come loose.

To save wood, add `--nest`. You get the same pieces and trays, but the pieces are cut from what would
fall out of the first tray, so the teapot and cat take 285 mm in place of 420. The row is then just the
two trays. The pieces and their names belong to `first-tray`, with each square in the middle of its
grown square. The names come first, and then the lines in this order:
1. those between two pieces, round loose bits and round the silhouette's holes, mixed together
2. the rest of the silhouette's outline
3. the rest of the opening's outline
4. the rectangle

The play leaves a thin strip of scrap between the pieces and the tray. With `--play 0` there's none,
and a line that they share is cut once.

If no cut is found, standard error says `dissect: no cut was found, so t.svg wasn't written`, and the
exit code is 1. If there's no Cut N, or FILE can't be written, the cuts are still printed, standard
error says why, and the exit code is 3. In all those cases an old FILE stays as it was. Otherwise it's
replaced.

If FILE is one of your drawings, by any path or link, that's bad input. Nothing is searched, and
standard error says `dissect: the template would replace the drawing a.svg`. A copy of a drawing is
replaced like any other file.

## How it searches
A bitboard holds both silhouettes. Each shift, turn and flip lays one over the other, and a piece has
to lie in a connected part of such an overlay (src/overlays.stet).

1. It tries every choice of overlays for one piece, then two, and so on (src/exhaustive.stet). It
   discards a choice that leaves a square uncovered (src/plan.stet), and for the rest it assigns the
   squares by matching and backtracking (src/assign.stet). This is what shows that fewer pieces
   can't work. At 60 squares it gets to about four pieces.
2. If that doesn't finish in half of the effort, a local search has the rest (src/anneal.stet). Its
   cuts are as valid, but there may be better ones. At the end, any two pieces that could be one are
   joined (src/join.stet), and the cuts are ranked again.

The last line of the output says whether there may be a cut with fewer pieces. Even if there's none,
another cut may have a larger smallest piece, and a higher `--min-size` may find it.

**On a large puzzle, Cut 1 can have several times too many pieces.** A higher `--min-size` or more
`--effort` may find far fewer. One puzzle of 400 squares gives 26 pieces by default, but 4 with
`--min-size 10`, in about the same time, or with `--effort 300`. A higher `--min-size` may also find no
cut at all, so try a few.

The search is at its best up to about 200 squares, and time and memory grow quickly after that. The
most memory that was measured within the limit is 4.8 GB, for 1,000 squares scattered over a box of
1,000 by 1,000, which took 30 seconds. A checkerboard of 1,000 squares takes nearly as much, and two
lines of 1,000, one of them bent, take 2.4 GB. A lower effort doesn't help.

Two rectangles of 1,000 squares take more memory the thinner they are:

| Rectangles | Peak memory |
|-|-|
| Both at least 4 squares thick | under 200 MB |
| 500 by 2 and 250 by 4 | about 320 MB |
| Both at least 2 squares thick | under 650 MB |
| 1,000 by 1 and 500 by 2 | about 1.2 GB |
| Both 1,000 by 1, which is the most | about 2.4 GB |

## How fast it is
The search is there twice. The plain one, in src/, takes any puzzle. The one in src/fast/ makes the
same choices and counts the same overlays, and is tested to print just the same. It gets there sooner
by indexing the patches, ruling out many at once with vector instructions, and charging for the
choices that are sure to fail without making them.

The fast one takes a puzzle of up to 255 squares, if the two silhouettes' longer sides add up to at
most 90, and they aren't so scattered that there are 65,535 patches. The rest go to the plain one.

slow/batch.py times a puzzle maker's batch: a dozen pairs of 40 to 250 squares, at 100 to 400 million
overlays each. On four cores:

| Search | The batch | Peak memory for a pair |
|-|-|-|
| Plain | 46 s | 2.6 to 5.4 MB |
| Fast, with AVX-512 | 11 s | 3.6 to 6.4 MB |
| Fast, with AVX2 | 14 s | |

## What's proved and what's tested
These rules are proved for every puzzle. Reading your options from the command line, and putting the
results into messages and the SVG's text, are only tested.

**Proved of your drawings**
- A drawing is read as just the squares that you drew, less its margin.
- A drawing is only refused if it can't be read, has no square, has a stray symbol, or is over the
  limit. One that's over the limit is never searched.
- Two good drawings are only refused if their areas differ, the effort is too large to count, or a
  template's option is refused. Which of those options are refused is mostly just tested.
- The puzzle that's solved is the one in your two files, with your minimum size and your material.

**Proved of the answer,** whatever the effort and the seed
- When it says "No cut has fewer than N" or "Any cut needs at least N", no cut of fewer pieces keeps
  to your options. When it says "There is no cut", none does.
- It only says "No cut has fewer than N" if Cut 1 has N pieces. It only says that there's no cut, or
  that it found none, if it draws none.
- The cuts that are drawn all have the same number of pieces. Of those cuts, the one whose smallest
  piece is largest comes first, and so on down.
- No cut that's drawn has two pieces that could be one. That means two that share an edge in the first
  silhouette, and that your material lets you move together onto their places in the second.
- A move keeps a piece's shape, and only a flip makes a mirror image of it.
- Once the options are read, it exits with 0 only if it drew a cut, and with 1 only if it drew none.

**Proved of the pictures,** at every width
- They show the cut that was found. Each square has its own piece's name, and lines run along the
  pieces' borders and nowhere else.
- No two pieces have the same name, and the list gives each one's true size, flip and turn.
- They fit the page if they can with room for the names. You get one warning of their width if they
  don't fit, and none if they do.
- The output has nothing but the cuts, the `Wrote` line and the last line, or else the help.

**Proved of a template**
- Its lines follow every edge of the picked cut's pieces, of the two openings and of the trays'
  rectangles, at your size and with your play. They go nowhere else, and no stretch is cut twice.
- With `--nest`, the lines outline the same pieces and trays. The pieces lie in the first tray's
  opening, and none of that tray's lines runs through a piece or through the tray's own wood.
- The file is only ever saved whole, and the `Wrote` line is only printed once it has been. If you
  asked for a template, it exits with 0 only if it saved one.
- Once the options are read, a template that you asked for is saved, or else you get a message on
  standard error. Its words are only tested.
- It's only saved once the system has said that FILE is neither of your drawings. That the system knows
  a drawing by any path or link, and that it's refused before the search, are only tested.

That the groups lie apart and within the page is only tested, and so is the order of cutting.

The claims to read are in src/main.stet and its steps, src/page.stet and src/wood.stet, and on `solve`, `report`,
`verdict`, `Shape.parse` and `Template.of`. What counts as a cut is in src/cut.stet, and as a needless
pair in src/join.stet.

**Checked on every run.** A cut is drawn only after a check, which is proved to pass it only if:
- the pieces fill the first silhouette, and after their moves the second, with no gap or overlap
- each piece is joined along full edges, and has the minimum size
- no move is a flip, if the material is one-sided

The proofs also lean on a few steps that are checked each time instead of proved. A slip in one would
stop the program with a panic, before it printed anything:
- a silhouette's squares are in reading order, with none twice
- when matching up the squares fails, there really are too few partners
- the list of best cuts isn't left empty when a cut is found
- no cut that's found has fewer pieces than were said to be needed, or is for another puzzle
- in the fast search, the table of neighbors has them all, the patches are sorted by size, all that
  hold a square are counted, and a square that's picked as a gap is one

**Where the proofs stop.** They're about runs that finish: they don't rule out a panic, or bound the
time or the memory. Nor do they say that a cut is found, that Cut 1's smallest piece is as large as it
could be, or that "at least N" is as high as the effort allows. A search that gave up at once would
meet them.

**Only tested.**
- That cuts are found and the bounds are high. The searches are compared with a simple solver up to 10
  squares. test/planted.py plants cuts of up to five pieces in 15 to 300 squares, and
  test/second_opinion.py asks a solver that shares no code, up to three pieces at 40 to 250 squares.
  Both check the last line of the built program, and slow/verdicts.py runs them for longer.
- That the fast search prints just what the plain one does, with the same cuts and count of overlays.
  They're compared part by part and as a whole, on compact, scattered and long silhouettes.
- The local search, which of the cuts that were found are kept, and which count as the same. That
  joining leaves a cut alone if it has no such pair.
- That the effort limits the time. test/pace.py tries puzzles whose cuts are found over and over.
- Putting the proved verdict into the last line's words, and a stray symbol's place into its message.
- Reading the options, splitting a file into lines, and finding a terminal's width and colors.
- That the pictures look as src/page.stet means them to: test/pictures.py reads the cuts back from
  them at many widths, measures their lines, and checks the pieces again. The colors, the gap between
  the pictures, and the warning's words and number are only tested too.
- The rest of a template: the SVG's text, the page's layout, the names, the holes, the order of the
  lines, that a straight run is one line, and the numbers in the `Wrote` line. The lines are compared
  with a simple model, and test/template.py reads the file back and checks it against the pictures,
  with and without `--nest`.
- That no line is cut in loose wood. The tests follow what each line frees, with pieces, holes and
  islands inside one another, and in every file that test/template.py reads back.
- That the cuts are still printed when a template isn't written, and that an old file is kept. A
  simulated disk is filled, fails at each write and loses its power, and the run is killed. If the
  disk fails just after the new file is in place, the old one is put back. Should that fail too, the
  whole new template stays, though you're told that it couldn't be written.
