# Reviews

## 2027-01-07, at 675f0cb
Two bugs, both of them stacks that are far longer than promised. No picture came back wrong, no
damaged file was accepted, and nothing panicked.

### Bug 1: a small charge on a saltire is recited as dozens of gouttes
This draws an Azure field of 32 by 36, an Argent saltire 6 broad, and an Or lozenge 6 broad at its
centre. Both are the program's own shapes, pixel for pixel.

```python
for y in range(36):
    d = (2 * y + 1) * 4 // 9
    print(''.join('o' if abs(2 * x - 31) + abs(2 * y - 35) <= 6
                  else 'a' if -3 <= x - d < 3 or -3 <= 31 - x - d < 3
                  else 'b' for x in range(32)))
```

Save what it prints as arms.txt, and run `herald compress arms.txt -o - | herald proclaim -`.

- **The right answer** is three coats, or about that. Rule 5 of NOTES.md says that any shield of a
  few shapes comes back as a few coats, and none of its exceptions applies. SPEC.md keeps patches for
  what no shape fits. `--bespoke` finds the three, and uses no bespoke coat in them.
- **It gave** 26 coats: the field, the saltire and 24 gouttes. The lozenge is never named.

It's common. I drew 15,000 shields of 32 by 36, each with one band, cross, saltire, chevron or
quartering and up to four like charges. Of those with a saltire, 19% came back more than ten coats
too long, and so did 4% of the rest. A cross 10 broad (left 11, top 13) with two roundels 4 broad
(left 2 and 26, top 12) takes 24 coats for 4. A saltire with four small charges took up to 50 for 6.

### Bug 2: with `--bespoke`, a bend in a drawn border can take many times its coats
This draws an Azure field of 64 by 72, with an Or bend and an Or border, on Parchment.

```python
for y in range(72):
    d, reach = (2 * y + 1) * 4 // 9, 8 + max(0, y - 36) * 2 // 3
    inside = lambda x, i: 8 + i <= y < 71 - i and reach + i <= x < 64 - reach - i
    print(''.join('.' if not inside(x, 0)
                  else 'o' if not inside(x, 4) or -5 <= x - d < 5
                  else 'b' for x in range(64)))
```

Run `herald compress --bespoke arms.txt -o - | herald proclaim -`.

- **The right answer** is four coats, or about that: the field, the bend and two cut cloths, both of
  which keep the rules for cutting. README.md says that a cross, bend or chevron "in any cut takes
  about as many coats as in the program's own outline". There it takes 4, as it does in this cut with
  a Gules border.
- **It gave** 16 coats, among them a flank, a roundel, a canton, quarters and six gouttes.

This one is rare: 21 of 4,000 shields with a drawn border at least 2 broad took 8 coats or more for 4.
The worst that I saw was 47, for a bend and a border of one colour at 168 by 189. A field of the
backdrop's own colour, in a one-pixel border with gaps at its foot, also came back long: 23 coats for
4 with a chevron at 33 by 37.

### For the owner to decide
README.md or NOTES.md already names each of these.
- **`--brief` doesn't gather every like charge, as its ticket asked.** Three Gules charges in a row,
  a roundel, a lozenge and a like roundel, keep three lines though none touches another. `compress`
  chooses their order, so the user can't bring the two together. See the open question in NOTES.md.
- **A plain large shield can take dozens of coats.** At 224 by 252, a chief 60 deep and one roundel
  (left 107, top 95, 76 broad) take 60 coats for 3. Of 200 like it, 8 came back long. `--bespoke`
  finds the three.
- **A forged stack can keep `paint` busy.** 4 MiB of outlines at 256 by 256 took 51 s.

### What I tried
- 27,775 generated pictures, from 1 to 256 a side, with and without `--bespoke`. Each repainted
  exactly. By a decoder of my own, `--bespoke` was never longer, and its cloths kept their rules.
- `--brief` against a model of my own, on all of those and on 6,000 forged stacks with odd measures
  or a flipped bit. Every cut and every flipped bit of one saved file was refused, with nothing said.
- 3,500 tailored shields, for their length and order, and some 40,000 others for their length.
- 404 of the largest and busiest pictures with `--bespoke`. The slowest took 4.6 s.
- Links, FIFOs, devices, closed and full outputs, a write that fails part way, slow and endless input,
  an output that's the input, two stacks in one file, odd file names and odd PPM headers.
