# Reviews

## 2027-01-08, a second look after `--nest`
**Two small bugs were found.** No cut, picture or last line was wrong, and nothing panicked.

### Bugs
1. **A step of the template can free a piece before that same step has cut the piece's hole.** Run
   these two with `--template t.svg`:

       ######      ######.###
       ######      ##...#.#.#
       #.#.##      #....#.###
       ######      ##...#
       ######      ######

   NOTES.md says that "a step never closes a loop before it has cut its other lines inside that
   loop". So the lines inside the loop round piece B should come before the line that closes it.
   But in `pieces`, the 10th line (x = 15) closes that loop, and the 11th to 13th (x = 25, 35 and 45)
   are then cut in loose wood. They're B's left edge and the sides of its hole, so B is spoiled if it
   drops or shifts. All four lines are in the step "round holes", so the ticket's order doesn't force
   this: with the first drawing mirrored, nothing comes loose early. `--nest` does the same, at the
   18th line of `first-tray`. It takes a piece with a hole, so it's rare, and README.md's general
   warning does cover it.
2. **README.md's "Two rectangles of 1,000 squares take under 250 MB" is false for thin ones.** With no
   options, 500 by 2 and 250 by 4 take 310 MB, and 1,000 by 1 and 500 by 2 take 1.2 GB. It held
   wherever both were at least 4 squares thick.

### What was tried
- The built program against a copy that only uses the plain search, on 17,000 pairs: rings, stairs,
  combs, tiles and near twins, at the edges of each board size, with extreme seeds. They printed just
  the same. One run without AVX-512 also gave its recorded checksum.
- 1,800 pairs of 10 to 40 squares whose search finished, then swapped, turned and mirrored. Cut 1's
  count and smallest piece never changed, and a higher `--min-size` never bettered it.
- 3,500 pairs of 100 to 1,000 squares, many of them perforated or nearly alike, timed at low effort.
  1,100 more with `--show 1000`, 415 planted cuts, and cuts of up to 1,000 pieces at high effort.
- Closed standard streams, signals during the search, a drawing replaced and a folder removed in the
  middle of a run, a limit on file size, odd file names, UTF-16, and the largest value of each option.

### For the owner to decide
The four points of the review below are still open.

1. **On a large puzzle, Cut 1 can be far from the best.** At the default effort, a planted cut of 3 to
   8 pieces wasn't matched in 8 of 311 puzzles of up to 200 squares, and in 46 of 104 of about 400 or
   800. `planted(random.Random(5), 400, 4)` in test/puzzles.py gives 26 pieces, yet the stricter
   `--min-size 10` gives 4, and so does `--effort 300`. The last line is true, and README.md names the
   gap, but it only suggests a higher `--min-size` for a larger smallest piece. Should it, or the last
   line, suggest one for fewer pieces too?
2. **If no cut is found, an old template stays, and the run doesn't mention it.** Try `####` and
   `##/##` with `-m 3 --template t.svg`, where t.svg is from another puzzle. It exits with 1, as the
   ticket asks, but t.svg could be taken for this run's. Should standard error say that it wasn't
   written?

## 2027-01-08, after `--nest`
**No bug was found.**

### What was tried
- About 23,000 random pairs of 1 to 1,000 squares, with holes, islands, corner touches and scattered
  parts. A new checker read back the pictures, the moves and the templates: every line, its order, the
  names and the `Wrote` line, with and without `--nest`, from no play to the most. Up to 9 squares, it
  also compared Cut 1 with a list of every cut.
- About 4,000 more pairs, timed at a tenth of the default effort, and `--show` up to a million. Lines,
  combs, checkerboards and scatters of 1,000 squares took at most 35 s and 4.8 GB, as README.md says.
- Drawings with CRLF, a byte order mark or tabs, or from a pipe. The edges of the numeric options.
  Terminals of 0 to 200 columns. Templates written to links, a folder, a pipe and a full disk, and by
  six runs at once.

### For the owner to decide
1. **With `--nest`, a piece inside a hole comes loose before its outline is cut.** Try
   `#####/#...#/#.#.#/#...#/#####` and `######/######/#####.` (a slash starts a row) with
   `--template t.svg --nest`. Step 2 frees piece D as a square of 10.4 mm, and only step 3 cuts it to
   10 mm. If it drops or shifts in between, it won't fit. Without `--nest`, D is cut to size as it's
   freed. This is the ticket's order, and README.md warns of it, but the run says nothing. Should the
   run warn, or the order change for such a piece?
2. **`--show` changes which cuts are found,** so a template can be of another cut than the one that you
   chose. In shapes/batch/, kettle-68.txt and rabbit-68.txt give 5 pieces with `--show 1`. Run them
   with `--template t.svg` in its place, and the template has 6. Raising `--show` for a higher `--pick`
   does the same: fish-64.txt and house-64.txt have another Cut 1 with 4 than with 3. The run's own
   pictures do match its template. Should the cuts be the same whatever `--show` is?
3. **"No cut has fewer than N pieces" doesn't mean that Cut 1 is the best,** since its smallest piece
   may be beaten. Try these two:

       .#.#...../.####..../.######../..#####../########./#########/######.#./######.../..#.#....
       #################/#################/###############..

   Cut 1 has 5 pieces, the smallest of 6 squares. With `--min-size 7` it has 5 pieces, the smallest of
   8. The first search ran out of effort, and the last line doesn't show that, though README.md said
   that it did. Should the last line say when a larger smallest piece may exist?
4. **`--template` replaces a drawing without a word** if FILE is that drawing, or a link to it. That
   takes a name that ends in `.svg`, so it's unlikely. Should it be refused?
