# dissect

Cuts one grid silhouette into a few connected pieces that rearrange into another, and draws the best
cuts that it finds in both arrangements.

Draw each silhouette in a text file, with `#` for a square and a period or a space for a gap. The two
need the same number of squares. They may have holes, or be in several parts.

    stet build
    tmp/main shapes/teapot.txt shapes/cat.txt --min-size 4 --show 1

```text
Cut 1: 6 pieces
                        ┌───┐                              ┌───┐           ┌───┐
                        │ E │                              │ D │           │ A │
                    ┌───┘   └───┐                          │   └───┬───────┘   │
                    │ E   E   E │                          │ D   D │ A   A   A │
┌───┐       ┌───┬───┘           ├───────────────┬───┐      │       │           │
│ F │       │ B │ E   E   E   E │ A   A   A   A │ C │      │ D   D │ A   A   A │
│   └───┐   │   └───────┐   ┌───┘           ┌───┤   │      │       │           │               ┌───┐
│ F   F │   │ B   B   B │ E │ A   A   A   A │   │ C │      │ D   D │ A   A   A │               │ C │
└───┐   └───┤           ├───┘               │   │   │      └───┐   │       ┌───┘               │   │
    │ F   F │ B   B   B │ A   A   A   A   A │   │ C │          │ D │ A   A │                   │ C │
    └───┐   └───┐       ├───────────────────┴───┘   │          │   │   ┌───┼───────┐           │   │
        │ F   F │ B   B │ C   C   C   C   C   C   C │          │ D │ A │ B │ F   F │           │ C │
        └───┬───┘       ├───────────────┬───────────┘          ├───┴───┘   ├───┐   └───┐       │   │
            │ B   B   B │ D   D   D   D │                      │ B   B   B │ E │ F   F │       │ C │
            └───┬───────┘           ┌───┘                      │           │   └───┐   └───┐   │   │
                │ D   D   D   D   D │                          │ B   B   B │ E   E │ F   F │   │ C │
                └───────────────────┘                          │       ┌───┘       └───┐   │   │   │
                                                               │ B   B │ E   E   E   E │ F │   │ C │
                                                               │       └───┐       ┌───┴───┴───┘   │
                                                               │ B   B   B │ E   E │ C   C   C   C │
                                                               └───────────┴───────┴───────────────┘
 A  13 squares, flipped left to right, then turned a quarter clockwise
 B  12 squares, flipped left to right
 C  10 squares, flipped left to right, then turned a quarter counterclockwise
 D  9 squares, turned a quarter counterclockwise
 E  9 squares, turned a quarter clockwise
 F  7 squares, turned halfway round

Tried 400,000,632 overlays. Any cut needs at least 5 pieces, and more --effort may find one with fewer than 6.
```

On a terminal with 256 colors, the pieces are colored, unless `NO_COLOR` is set.

| Option | What it does |
|-|-|
| `-m`, `--min-size N` | Every piece has at least N squares. The default is 1. |
| `--one-sided` | No piece is flipped over. |
| `-n`, `--show N` | Draws up to N different cuts, all with the fewest pieces found. The default is 3. |
| `-e`, `--effort N` | Tries about N million overlays. On four cores, the default takes a second or two, or some ten seconds over 255 squares. |
| `--seed N` | Tries a different search. The same arguments always give the same cuts. |

It exits with 0 if it found a cut, 1 if it didn't, 2 for bad input, and 3 if the output was lost.

## How it searches
A bitboard holds both silhouettes. Each shift, turn and flip lays one over the other, and a piece has
to lie in a connected part of such an overlay (src/overlays.stet).

1. It tries every choice of overlays for one piece, then two, and so on (src/exhaustive.stet). It
   discards a choice that leaves a square uncovered (src/plan.stet), and for the rest it assigns the
   squares by matching and backtracking (src/assign.stet). This is what shows that fewer pieces
   can't work. At 60 squares it gets to about four pieces.
2. If that doesn't finish in half of the effort, a local search has the rest (src/anneal.stet). Its
   cuts are as valid, but there may be better ones.

The last line of the output says which it was. It's at its best up to about 200 squares. There's no
limit, but time and memory grow quickly: 4,000 squares take 25 seconds and 450 MB.

## How fast it is
The search is there twice. The plain one, in src/, takes any puzzle. The one in src/fast/ makes the
same choices and counts the same overlays, so it prints just the same. It gets there sooner by
indexing the patches, ruling out many at once with vector instructions, and charging for the choices
that are sure to fail without making them.

The fast one takes a puzzle of up to 255 squares, if the two silhouettes' longer sides add up to at
most 90, and they aren't so scattered that there are 65,535 patches. The rest go to the plain one.

slow/batch.py times a puzzle maker's batch: a dozen pairs of 40 to 250 squares, at 100 to 400 million
overlays each. On four cores:

| Search | The batch | Peak memory for a pair |
|-|-|-|
| Plain | 46 s | 2.6 to 5.4 MB |
| Fast, with AVX-512 | 11 s | 3.6 to 6.4 MB |
| Fast, with AVX2 | 14 s | |

## What's proved and what's tested
**Checked on every run.** A cut is drawn only after a check (src/cut.stet), which is proved to pass it
only if:
- the pieces fill the first silhouette, and after their moves the second, with no gap or overlap
- each piece is joined along full edges, and has the minimum size
- no move is a flip, if the material is one-sided

**Proved.** A move keeps a piece's shape, and only a flip makes a mirror image of it.

**Only tested.** Neither search is proved, so nor is "No cut has fewer than…", "Any cut needs at
least…" or "There is no cut". They're compared with a plain solver on puzzles of up to 10 squares,
and tried on planted and well-known cuts of larger ones. The fast search is compared with the plain
one, part by part and as a whole, on drawn and generated puzzles. Reading the files and options, and
drawing, are tested too: test/pictures.py reads the cuts back from the pictures and checks every rule
again.
