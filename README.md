# herald

herald is a coat of arms compressor. Give it a small picture of a shield, and it finds a short stack
of painted shapes that reproduces the picture exactly. It saves that stack in a small file, which it
can repaint, or recite as mock heraldry.

## Try it
Run this from the top of the project. It builds the program, draws a shield in letters, compresses it,
checks that it comes back the same, and recites it.

```sh
stet build -o tmp/herald
cat > tmp/arms.txt <<END
bbbbbbbbbb
baabbbbaab
baabbbbaab
bbbboobbbb
bbboooobbb
bboobboobb
boobbbboob
.obbbbbbo.
..bbbbbb..
....bb....
END
tmp/herald compress tmp/arms.txt -o tmp/arms.coa
tmp/herald paint tmp/arms.coa | cmp - tmp/arms.txt
tmp/herald proclaim tmp/arms.coa
```

```text
Oyez! Oyez! Oyez! Behold these arms, ten paces broad and ten paces tall, lawfully borne in five coats of paint!
  Imprimis, a field Azure, in token of loyalty to whoever is winning.
  Item, a roundel Argent, which the learned call a plate, two paces broad, seven paces from the dexter edge and one pace from the top.
  Item, a roundel Argent, which the learned call a plate, two paces broad, one pace from the dexter edge and one pace from the top.
  Item, a stalwart chevron Or, two paces deep, its point three paces from the top.
  Item, a cloth of honour Parchment, draped about a heater shield whose shoulder stands five paces from the top.
So it is blazoned, and let none bear the like on pain of ridicule. God save the King!
```

A pace is a pixel. Dexter is your left, and sinister is your right.

## Pictures
A picture is up to 256 pixels a side. It's a PPM (P3 or P6, with values up to 255) in any colours, or
else a text file with a letter for each pixel. The letters stand for the twelve *tinctures*:

| | | | |
|-|-|-|-|
| `o` Or (gold) | `a` Argent (white) | `g` Gules (red) | `b` Azure (blue) |
| `v` Vert (green) | `p` Purpure | `s` Sable (black) | `t` Tenné (orange) |
| `m` Murrey (wine) | `c` Bleu Celeste | `e` Cendrée (grey) | `.` Parchment (backdrop) |

A PNG is refused, with a message that says what it is.

## Stacks, coats and layers
A *stack* is a list of *coats* of paint, and each coat hides what's under it. There are three sorts,
which are painted in this order:
1. The **field** is one colour over the whole picture.
2. A **layer** is one shape in one colour.
3. A **goutte** is a patch on one pixel that the field and the layers get wrong.

So the shield above has five coats, which are a field and four layers. A stack is *short* if it has
few coats, however many bytes it takes.

A layer usually has one of these *stock shapes*:

| Shape | What it covers |
|-|-|
| Fess, pale, bend | A band across, down or along a diagonal. A fess along the top is a chief |
| Cross, saltire, chevron | A +, an X, or a V either way up |
| Roundel, lozenge | A disc or a diamond. These are *charges* |
| Canton, quarters | One top corner, or two opposite corners |
| Outline | All that's outside a shield's edge. It's recited as a cloth of honour |
| Bordure | A border inside that edge, and all that's outside it |

## Commands
| Command | What it does |
|-|-|
| `compress PICTURE -o STACK` | Finds a picture's stack, and saves it |
| `compress --bespoke PICTURE -o STACK` | The same, with more shapes to choose from |
| `paint STACK` | Repaints a saved stack |
| `proclaim STACK` | Recites it, with a line for each coat |
| `proclaim --brief STACK` | The same, but counts like charges in one line |
| `invent SEED` | Paints a made-up shield |
| `tourney COUNT` | Compresses that many made-up shields, and reports how short their stacks were |

A file may be `-`, for standard input or output. An input is up to 4 MiB (4,194,304 bytes). A longer
one is refused without waiting for its end, and nothing is written.

`paint` and `invent` take `-o FILE`, and `--as` with `letters`, `ppm` or `ansi`. Without `--as`, they
write PPM to a .ppm file, draw in colour on a terminal, and otherwise write letters. But they then
refuse a name that ends in .png, .jpg, .jpeg or .gif, in either case, as a wrong command line.

The exit code is 1 if the input is refused, 2 for a wrong command line or a file that can't be read,
and 3 if the output was lost. A closed pipe ends the program quietly, with 141.

### compress --bespoke
Use this for a shield that was drawn by hand, or by another program. It allows three *bespoke* shapes:
- **A cut cloth** reaches in any distance from each side, on each row. It covers both bottom corners,
  and leaves at least a third of the picture bare, on consecutive rows. There are at most two, as the
  last layers, and the lower reaches at least as far as the upper. So a drawn outline is one coat, and
  a drawn border is another. One that's as smooth as a stock outline costs at most a byte a row.
- **A pattern** is barry, paly or chequy. It divides the whole picture into rows, columns or both,
  and paints alternate pieces, leaving the top left one bare. Its rows have one depth and its columns
  one breadth, though the first and last may be cut short.
- **A billet** is any upright rectangle. It's a charge too.

```text
  Item, chequy Azure, in checks four paces broad and five paces deep, first changing two paces from the dexter edge and five paces from the top.
  Item, a billet Gules, long overdue, six paces broad and eleven paces deep, thirteen paces from the dexter edge and eight paces from the top.
  Item, a cloth of honour Parchment, cut to measure from the top down: right across for one row, then one pace a side for twenty rows, then four paces dexter and two paces sinister for fifteen rows.
```

No picture takes more coats with the option, and unless it takes fewer, the file is the same. A fess,
pale, canton, quartering, outline or bordure is used wherever it would do in a bespoke shape's place,
and so is barry or paly in chequy's. That goes for the upper cloth too, even if it's then recited
after a cut one. `paint` and `proclaim` need no option to read the file.

### proclaim --brief
`tmp/herald proclaim --brief tmp/arms.coa` has one line for the two roundels above:

```text
  Item, two roundels Argent, each two paces broad: the first seven paces from the dexter edge and one pace from the top; the next one pace from the dexter edge and one pace from the top.
```

Charges are alike if they're all roundels, all lozenges or all billets, and have exactly the same
colour and size. The herald keeps to painting order, so he gathers only those that are painted one
straight after another. Any other coat between them ends the line. Every other line is as it is
without the option, and each charge still counts as a coat.

## How short a stack is
The search is greedy, so it doesn't promise the shortest stack. But three kinds of shield always come
back in no more coats than they were painted in. Rule 5 of NOTES.md gives their exact limits.
- A **simple shield** has a field, up to three roundels or lozenges that touch nothing, and at most
  one outline or bordure.
- A **lone shape** lies on a plain field. It's a bordure of any breadth, alone or inside its outline,
  or a roundel or lozenge that may run up to half off the foot or the right edge.
- A **tailored shield** needs `--bespoke`. It has a field, at most one pattern, fess or pale, up to
  three charges that touch nothing, and up to two cut cloths. If it takes fewer coats than without the
  option, it's recited in that order, with its charges in the reading order of their boxes' top left
  corners.

On any shield, a roundel or a lozenge that *shows whole* is named, and isn't left to gouttes unless
they're shorter. Such a charge is at least 4 broad, is wholly in view, touches nothing else of its
colour, and has one of the 16 commonest colours.

Made-up shields average 7 coats and 28 bytes, and 98 of the first hundred come back at least as short
as they were made. They're made from stock shapes, so a lion will cost far more. Noise comes back
exactly, but can take nearly four times the bytes of its packed pixels.

With `--bespoke`, a cross, bend or chevron in a cut cloth nearly always takes about as many coats as
in a stock outline. A chequy fess, or a cross that stops short of the edges, takes a few.

## What may stay long
These all come back exactly, but in more coats than they look. The figures are the worst that have
been seen, and not bounds.
- **Dotted lines, chequers and diagonal stripes,** without `--bespoke`. A *speck*, which is a pixel
  with no neighbour of its colour, gets a goutte before the search starts. No stock shape is a free
  rectangle, and bends follow the picture's diagonals.
- **A charge that runs off the picture,** unless it's a lone shape. One that runs off the top, or that
  shares its shield with a chief, has taken 35 coats at 32 by 36, and 149 at 224 by 252.
- **Shapes that are off the grid, or finer than it.** Above 40 pixels a side, the search starts from a
  grid, and can miss a shape. A large one can then take hundreds of coats. At 224 by 252, a cross, a
  bordure and an outline have taken 370 for 4.
- **A bend in a drawn border,** with `--bespoke`. About one in fifty takes 8 coats or more for 4, and
  the worst took 47.
- **A drawn shield that fills under a third of its picture** gets no cut cloth, so crop it first. One
  with just a bend has taken 207 coats for 3.

Even with `--bespoke`, piles, stars, odd slopes and uneven checks may stay long. So may a second
pattern, and a chequy fess on a field that has the backdrop's own colour, with no border between them.

## Speed
These are whole runs, on four cores with AVX-512. A tourney uses every core, and so does a picture
that's over 40 pixels a side.

| To compress | Time | Memory |
|-|-|-|
| A shield of 32 by 36 | 5 ms if it's made up, and 8 ms if it's drawn | 3 MB |
| A simple shield of 256 by 256 | 10 ms | 3 MB |
| A drawn shield of 256 by 256 | 0.2 s | 6 MB |
| Two-colour noise at 256 by 256 | 1.2 s | 7 MB |
| The slowest of 3,000 generated patterns | 3 s | 10 MB |
| With `--bespoke`, a shield of 32 by 36 | 35 ms | 3 MB |
| With `--bespoke`, a drawn shield of 256 by 256 | 1 s | 13 MB |
| With `--bespoke`, the slowest of 80 busy pictures | 3.5 s | 19 MB |
| A tourney of 4,000 | 0.6 s | 6 MB |

A forged stack may have more coats than pixels, and 4 MiB of them can take half a minute or more to
paint.

## What's proved, and what's only tested
Stet's compiler proves these, for every input:
- **Pixel for pixel.** What `compress` writes is a stack that paints the picture in the file that it
  read. What `paint` writes, as letters or PPM, shows the picture that its file's stack paints.
- **No needless refusals.** `compress`, `paint` and `proclaim` refuse no valid picture or saved
  stack, unless reading or writing fails, the input is over 4 MiB, the output seems to be the input,
  or a colour has to be written as a letter and has none. Without `--as`, `paint` may also refuse
  the output's name. Which names it refuses is only tested.
- **Reading.** A run reads one input at most, and asks for the reading to stop past 4 MiB.
- **Painting order.** A pixel has its goutte's colour, or else that of the last layer that covers it,
  or else the field's.
- **Pictures.** A well-formed picture of up to 256 a side, in letters or a PPM whose largest value is
  255, is read as what it shows. Anything else is refused (`depicts`, in src/letters.stet and
  src/ppm.stet). What's written reads back. Writing is refused only for letters, when a colour isn't
  a tincture.
- **Saving.** Every stack can be encoded, and decodes as itself.
- **Damage.** A saved file is refused if it's cut short, has more after it or has any one byte
  changed. So is any file whose checksum doesn't match. `paint` then writes nothing, and
  `proclaim` recites nothing, with or without `--brief`.
- **The proclamation.** If `proclaim` succeeds, all that it has printed is a greeting, a line for
  each coat in painting order, and a farewell. Each line has its coat's kind, colour and measures,
  in the words of src/wording.stet. With `--brief`, the order is the same, but like charges that are
  painted one straight after another share a line. It has their number, kind, colour and size, and
  each one's place.
- **Simple shields.** What `compress` writes for a simple shield has no more coats than it was
  painted in, at every size (`is_simple`, in src/simple_shields.stet). A charge that lies outside an
  outline is only tested.
- **Lone shapes.** What `compress` writes for a lone shape on a plain field has no more coats than it
  was painted in, at every size (`is_lone`, in src/lone_shapes.stet).
- **Tailored shields.** What `compress --bespoke` writes for a tailored shield has no more coats than
  it was painted in, at every size (`is_tailored`, in src/tailored_shields.stet).
- **No worse for `--bespoke`.** What it writes has fewer coats than the file that's made without the
  option, or else is that file, byte for byte.
- **No idle gouttes.** Every goutte that `compress` writes changes its pixel, with or without
  `--bespoke`.
- **Length.** What `compress` writes never has more coats than a plain field, of any colour, with a
  goutte on each pixel that differs from it.
- **No crashes.** As long as there's memory, the program can't crash while it reads a picture, writes
  letters or PPM, or encodes, decodes or paints a stack. Nor can it while it measures a lone shape or
  a simple shield.

Those proofs have limits:
- They run from the bytes that main's `read` returns to those that its `write` is given. Those two
  short functions are only tested. So are reading the command line, and telling whether the output is
  the input.
- They take which pixels a shape covers from src/shapes.stet, src/patterns.stet and src/cuts.stet,
  and the tinctures' letters, colours and names from the table in src/colours.stet. They also trust
  the herald's choice of name for a fess or a pale, such as "chief" or "flank".
- They say nothing of a run that crashes in the search, in naming the charges that it missed, in
  finding bespoke coats or while reciting, or that runs out of memory.

These are checked on every run, which stops with an error if one fails:
- The search's indexes and sums are in range, apart from the counts that are meant to wrap.
- The search takes no more peels or rounds than right counts could need, so it can't hang there.
  With those limits, weighing the shapes, nudging, peeling one and tidying are each proved to end.

These are only tested:
- The search never crashes. It's tried at every width and every height, but not every pair.
- Its 16-bit counts are right, and it finds the same stack as a slow, plain search. Both are tried
  up to 256 by 256, on the pictures that push the counts highest.
- Other pictures' stacks are short, apart from those under "What may stay long", and any stack is
  found quickly.
- No goutte lies in a charge that shows whole, with or without `--bespoke`, and a speck in a cloth's
  corner costs one coat.
- Finding bespoke coats never crashes, its cloths keep the rules for cutting them, and stock shapes
  stand in for bespoke ones as described above. A plain version tries every such shape on small
  pictures.
- A tailored shield's coats come in the order that's given above, other shields gain from
  `--bespoke`, and a smooth cut costs at most a byte a row.
- Files that earlier versions saved still open, and without `--bespoke`, `compress` still writes
  the same ones.
- An input of over 4 MiB is refused with exit code 1, without waiting for its end.
- Each shape looks as it should, and so does what's drawn on a terminal.
- The herald's words mean what they should, including numbers and hex codes. A listener
  (src/listener.tests) has to rebuild the stack from them. The flourishes have only examples.
- Other damage is refused. The checksum is a CRC-32, so wider damage has about one chance in four
  billion of matching it, and it won't stop a forger.
- A crash or a failure leaves the old file or the new one.
- The output never replaces the input, though it's proved that the check comes before the write.
  For a redirected stream, that check needs /dev/stdin or /dev/stdout. It can't tell which file feeds
  a pipe.

## For programmers
NOTES.md has the rules that a change has to keep. To check one, run `stet prove --thorough`, and then
`stet test --thorough --scripts`. In the code, a goutte is a `Patch`, and an outline's layer is a
`surround`.

src/compressor.stet has the whole way from a picture to a file:
1. A simple shield is measured straight off the picture (src/simple_shields.stet). Any other picture
   is searched (src/search.stet).
2. The search can take a small charge for stray pixels, so any that shows whole is then given its own
   layer (src/whole_charges.stet).
3. A lone shape is measured, and is taken if that's shorter (src/lone_shapes.stet).
4. With `--bespoke`, a tailored shield is measured, by trying each way to share its colours among its
   coats (src/tailored_shields.stet). For any other picture, the cloths are traced (src/tracings.stet)
   and the search peels what they leave bare (src/bespoke_search.stet). Stock shapes are then put in
   wherever they would do (src/stand_ins.stet).
5. The stack is saved, in the format that src/stack_file.stet describes.

The search peels shapes off from the top layer down. Its catalogue has 42,001 stock shapes for a
picture of 32 by 36, and each peel takes the one whose border best follows the changes of colour. Any
stray pixels inside it come off first as patches. Above 40 pixels a side the catalogue is on a grid,
apart from its thinnest bands, and the best shapes are nudged into place.

What remains of the picture is a set of bitmasks (src/remains.stet). Candidates are weighed 32 at a
time, from running sums over those masks (src/tallies.stet). After a peel, those that it didn't touch
or that can't win are mostly skipped (src/shortlists.stet and src/contests.stet).

A module's tests are beside it, and its longer proofs are in src/proofs. The tests in src/commands run
the whole command on a simulated machine, and the scripts in test/ run the built one. src/plain has
slow, plain versions to compare with. They, src/wording.stet and the listener judge the code, so keep
them apart from it, however alike they look.

These time a whole roll of arms, and check the times that `--bespoke` promises, which the tests don't:

```sh
python3 bench/make_roll.py tmp/herald tmp/roll
python3 bench/time_roll.py tmp/herald tmp/roll
PROGRAM=tmp/herald slow/bespoke_times.sh
```

src/main.counts is a profile that saves a few percent at most. If `stet build` says that many of its
functions no longer match, take it again. Counting is very slow, so this takes about six minutes:

```sh
python3 bench/make_roll.py tmp/herald tmp/sample 2
stet build --profile -- taskset -c 0 bench/workload.sh tmp/main tmp/sample
```
