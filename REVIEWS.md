# Reviews
Bugs 1, 3, 4, 5 and 6 have since been fixed. Bug 2 and the long stacks that were left to the owner stay
as limits, which README.md names under "What may stay long". `--brief` stays as it is.

## 2027-01-07, at 675f0cb
Two bugs, both of them stacks that are far longer than promised. No picture came back wrong, no
damaged file was accepted, and nothing panicked.

### Bug 1: a small charge on a saltire is recited as dozens of gouttes
This draws an Azure field of 32 by 36, an Argent saltire 6 broad, and an Or lozenge 6 broad at its
centre. Both are the program's own shapes, pixel for pixel.

```python
for y in range(36):
    d = (2 * y + 1) * 4 // 9
    print(''.join('o' if abs(2 * x - 31) + abs(2 * y - 35) <= 6
                  else 'a' if -3 <= x - d < 3 or -3 <= 31 - x - d < 3
                  else 'b' for x in range(32)))
```

Save what it prints as arms.txt, and run `herald compress arms.txt -o - | herald proclaim -`.

- **The right answer** is three coats, or about that. Rule 5 of NOTES.md says that any shield of a
  few shapes comes back as a few coats, and none of its exceptions applies. SPEC.md keeps patches for
  what no shape fits. `--bespoke` finds the three, and uses no bespoke coat in them.
- **It gave** 26 coats: the field, the saltire and 24 gouttes. The lozenge is never named.

It's common. I drew 15,000 shields of 32 by 36, each with one band, cross, saltire, chevron or
quartering and up to four like charges. Of those with a saltire, 19% came back more than ten coats
too long, and so did 4% of the rest. A cross 10 broad (left 11, top 13) with two roundels 4 broad
(left 2 and 26, top 12) takes 24 coats for 4. A saltire with four small charges took up to 50 for 6.

### Bug 2: with `--bespoke`, a bend in a drawn border can take many times its coats
This draws an Azure field of 64 by 72, with an Or bend and an Or border, on Parchment.

```python
for y in range(72):
    d, reach = (2 * y + 1) * 4 // 9, 8 + max(0, y - 36) * 2 // 3
    inside = lambda x, i: 8 + i <= y < 71 - i and reach + i <= x < 64 - reach - i
    print(''.join('.' if not inside(x, 0)
                  else 'o' if not inside(x, 4) or -5 <= x - d < 5
                  else 'b' for x in range(64)))
```

Run `herald compress --bespoke arms.txt -o - | herald proclaim -`.

- **The right answer** is four coats, or about that: the field, the bend and two cut cloths, both of
  which keep the rules for cutting. README.md says that a cross, bend or chevron "in any cut takes
  about as many coats as in the program's own outline". There it takes 4, as it does in this cut with
  a Gules border.
- **It gave** 16 coats, among them a flank, a roundel, a canton, quarters and six gouttes.

This one is rare: 21 of 4,000 shields with a drawn border at least 2 broad took 8 coats or more for 4.
The worst that I saw was 47, for a bend and a border of one colour at 168 by 189. A field of the
backdrop's own colour, in a one-pixel border with gaps at its foot, also came back long: 23 coats for
4 with a chevron at 33 by 37.

### For the owner to decide
README.md or NOTES.md already names each of these.
- **`--brief` doesn't gather every like charge, as its ticket asked.** Three Gules charges in a row,
  a roundel, a lozenge and a like roundel, keep three lines though none touches another. `compress`
  chooses their order, so the user can't bring the two together. See the open question in NOTES.md.
- **A plain large shield can take dozens of coats.** At 224 by 252, a chief 60 deep and one roundel
  (left 107, top 95, 76 broad) take 60 coats for 3. Of 200 like it, 8 came back long. `--bespoke`
  finds the three.
- **A forged stack can keep `paint` busy.** 4 MiB of outlines at 256 by 256 took 51 s.

### What I tried
- 27,775 generated pictures, from 1 to 256 a side, with and without `--bespoke`. Each repainted
  exactly. By a decoder of my own, `--bespoke` was never longer, and its cloths kept their rules.
- `--brief` against a model of my own, on all of those and on 6,000 forged stacks with odd measures
  or a flipped bit. Every cut and every flipped bit of one saved file was refused, with nothing said.
- 3,500 tailored shields, for their length and order, and some 40,000 others for their length.
- 404 of the largest and busiest pictures with `--bespoke`. The slowest took 4.6 s.
- Links, FIFOs, devices, closed and full outputs, a write that fails part way, slow and endless input,
  an output that's the input, two stacks in one file, odd file names and odd PPM headers.

## 2027-01-07, at a0374cc
The same code, tried where the review above didn't look. Four more bugs, numbered on from its two.
All four are needless coats. No picture came back wrong, and nothing panicked.

Save what each script prints as arms.txt, and run `herald compress arms.txt -o - | herald proclaim -`,
with `--bespoke` where the heading says so.

### Bug 3: with `--bespoke`, one stray pixel in the bottom left corner costs up to hundreds of coats
This draws a Gules field of 224 by 252 with an Argent cross, in a drawn outline on Parchment, and one
Sable pixel in that corner.

```python
for y in range(252):
    reach = 7 + max(0, y - 126) ** 2 // 154
    print(''.join('s' if (x, y) == (0, 251)
                  else '.' if not (7 <= y < 245 and reach <= x < 224 - reach)
                  else 'a' if 91 <= x < 133 or 84 <= y < 126
                  else 'g' for x in range(224)))
```

- **The right answer** is four coats: the field, the cross, a cut cloth and a goutte. README.md says
  that a cross in any cut takes about as many coats as in the program's own outline, and that a speck
  is patched. It takes 3 without the speck. It takes 4 with the speck one pixel up, one pixel to the
  right, or in the bottom right corner.
- **It gave** 100 coats, 76 of them gouttes, which is no fewer than without the option.

With a speck there, 184 of 200 shields over 40 a side came back more than ten coats too long, and so
did 70 of 400 smaller ones. The worst took 335 for 4.

### Bug 4: with `--bespoke`, the herald recites gouttes that paint nothing
This draws an Argent field of 32 by 36, barry Or, with a Gules saltire, in the program's own heater on
an Argent backdrop.

```python
for y in range(36):
    t = 2 * (y - 17) + 1
    reach = 0 if y < 17 else (32 - 32 * (38 * 38 - t * t) // (38 * 38)) // 2
    d = (2 * y + 1) * 4 // 9
    print(''.join('a' if not reach <= x < 32 - reach
                  else 'g' if -5 <= x - d < 5 or -5 <= 31 - x - d < 5
                  else 'ao'[y // 5 % 2] for x in range(32)))
```

- **The right answer** is four coats. SPEC.md keeps patches for "whatever no shape fits".
- **It gave** eight: those four, and then four Argent gouttes on the Argent cloth that it has just
  recited, at columns 8 and 23 of rows 31 and 32. A listener is told of marks that aren't there. I
  saved the same stack without them, and `paint` gave the same picture.

35 of 6,000 shields with a pattern or a billet, an ordinary and an outline had such gouttes, four at
most. A busier picture had twelve.

### Bug 5: a roundel that runs off the picture's edge is lost
This draws an Azure field of 32 by 36, with the top half of an Or roundel rising from its foot.

```python
for y in range(36):
    print(''.join('o' if (2 * x - 31) ** 2 + (2 * y - 71) ** 2 <= 400
                  else 'b' for x in range(32)))
```

- **The right answer** is two coats, or about that. A saved stack of the field and one roundel (left
  6, top 26, 20 broad) paints this picture exactly. Rule 5 of NOTES.md promises a few coats for a few
  shapes, and none of its exceptions applies at this size.
- **It gave** 15: a chevron, a chief and twelve gouttes on the field. No roundel is named.
  `--bespoke` takes 3.

Losing one row is enough: a roundel 28 broad (left 2, top 9) takes 21. Of 400 small shields with half a
roundel or lozenge, 251 came back more than three coats too long.

### Bug 6: so is a bordure that's broader than a fifth of the picture
This draws an Azure field of 32 by 36, in the program's own Or bordure, pointed and 8 broad. It looks
like a small shield on a large one.

```python
for y in range(36):
    reach = 8 if y < 18 else 8 + (16 - 16 * (55 - 2 * y) // 20) // 2
    print(''.join('b' if 8 <= y < 28 and reach <= x < 32 - reach
                  else 'o' for x in range(32)))
```

- **The right answer** is two coats, or about that, by rule 5 again. A saved stack of the field and
  that bordure (shoulder 18) paints it exactly. At 6 broad it takes two. Neither README.md nor NOTES.md
  limits a bordure's breadth, except in a simple shield.
- **It gave** 14: a chevron, a base, two lozenges, three roundels and six gouttes on the field.
  `--bespoke` takes 4.

Of 400 small shields with such a bordure in an outline, 355 came back more than three coats too long.
At 224 by 252, a pointed one 63 broad and its outline (shoulder 84) take 184 for 3, and 110 with
`--bespoke`, though both measures are on the search's grid.

### For the owner to decide
README.md or NOTES.md already names each of these, but not how much it can cost.
- **Shapes off the grid can take hundreds of coats,** where README.md says dozens. At 224 by 252, a
  roundel (left 39, top 3, 145 broad) with another on it (66, 30, 91) in a heater (shoulder 88) takes
  259 for 4, and 136 with `--bespoke`. Of 100 large shields with one charge on another, 38 came back
  more than ten coats too long. So did 12 of 100 with an ordinary, a bordure and an outline, at worst
  356 for 4.
- **A wide margin turns `--bespoke` off, without a word.** A cloth has to leave a third of the picture
  bare. A drawn shield with one bend that filled 33.29% of 224 by 252 took 207 coats, and not 3.

### What I tried
- Some 17,000 shields in 32 families, for their length, and each repainted exactly. They had edged,
  paired and stacked shapes, crosses that stop short, chequy fesses, shared colours, specks and blots.
  Another 1,500 were tiny, or long and thin.
- 9,000 `--bespoke` stacks against a painter of my own. On 3,000 of them, I tried every older shape in
  each bespoke coat's place, and none would have done. 400 smooth cuts cost under a byte a row.
- 1,478 simple shields with a charge outside the outline, which is only tested. None came back long.
- 150 large PPMs: smoothed edges, noisy colours, dithers, tiles, and more than 16 colours. With
  `--bespoke`, the slowest took 3.6 s, and the three slowest were no slower on one core.
- 1,000 pictures against a build of 6444d38, from before both options. The files, the repainting and
  the words were the same.
- Two runs saving to one file while a third read it, and runs killed part way, 200 times. The file was
  always whole. Also extreme seeds and counts, wrong options, and odd line ends.
