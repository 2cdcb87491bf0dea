# Notes

## Open questions
None.

## What must always hold
README.md defines the words that these use, such as coat, goutte and cut cloth.

1. My picture comes back pixel for pixel, even if it's random noise.
2. A saved stack reads back as the stack that was saved, even if an earlier version saved it.
3. A damaged file is refused. It's never painted wrongly, and never crashes the program. Nothing of
   it is recited, with or without `--brief`.
4. The herald names every layer, and no others, in the order that they're painted, with or without
   `--brief`.
5. Three kinds of shield come back in no more coats than they were painted in, at every size. Each is
   at least 24 pixels a side.

   A **simple shield** has only:
   - a field;
   - up to three of the program's roundels or lozenges, each at least 6 broad. The square around each
     is at least a pixel clear of the others, of the outline or bordure, and of the picture's edge;
   - at most one of its outlines or bordures, with any base, and its shoulder in the middle half of
     the height. A bordure is from 2 pixels to an eighth of the shorter side broad.

   None of its shapes has the field's colour.

   A **lone shape** is just one of these, on a plain field:
   - a bordure of any breadth, with its shoulder in the middle half of the height, and perhaps inside
     an outline of the same base and shoulder;
   - a roundel or a lozenge, from 6 to the shorter side broad. It may run off the foot or the right
     edge, if at least half of it shows.

   A **tailored shield** needs `--bespoke`. It has only these, in this order:
   - a field;
   - at most one pattern, fess or pale;
   - up to three charges, which are billets, or roundels or lozenges at least 6 broad. The box
     around each is at least a pixel clear of the others, the cloths and the picture's edge;
   - up to two cut cloths.

   No two of its coats share a colour, unless both are charges.
6. Any other shield of a few shapes comes back as a few coats, apart from those that README.md names
   under "What may stay long". No picture takes more coats than a plain field with gouttes would.
7. With `--bespoke`, my picture never takes more coats than without. Unless it takes fewer, the file
   is the same, byte for byte.
8. Every goutte that `compress` writes changes its pixel. None lies in a charge that shows whole,
   unless that's shorter. That's any of the program's roundels or lozenges that's at least 4 broad,
   is wholly in view, touches nothing else of its colour, and has a colour that may have layers.
9. A hundred made-up shields take seconds, and a simple shield of 256 by 256 takes under a second.
   With `--bespoke`, a hundred small shields still take seconds, and no picture takes over ten.
10. A run that fails leaves my files as they were, and the output never replaces the input.
11. No input is read far past 4 MiB. A longer one is refused, without waiting for its end.

## Other rules
Pictures:
- Only a picture's pixels are kept. A PPM comes back as P6 with no comments, and letters with LF.
- Spaces at the end of a row of letters, and blank lines at the end of the picture, are ignored.
- A PPM whose largest value isn't 255 is refused, since scaling would change its numbers.
- A picture with a colour that isn't exactly a tincture can't be painted as letters. The herald
  names such a colour by the nearest tincture, and adds its hex code.
- A PNG is known by its first bytes, whatever it's called.

Choosing the coats:
- The same picture always gives the same file, and the same seed the same shield.
- Bitmasks are a means to speed. A candidate shape needs no mask of its own.
- Only the 16 commonest colours can have layers, apart from a cut cloth or a pattern. Any others
  get gouttes.
- Gouttes are painted and recited in reading order.
- A charge shows whole even if it meets its own colour at a pixel's corner. If the search misses one,
  it's recited after the shapes that were found, but before any cut cloth. One that's 4 broad is
  called a roundel, as a lozenge of that size has the same pixels.
- A simple shield's outline or bordure is painted and recited first, and then its charges, from the
  top down, unless `--bespoke` finds fewer coats. A charge may lie on either side of an outline.

With `--bespoke`:
- If a tailored shield can be read in several ways that are as short, the one with the fewest bespoke
  coats is taken, then the one with the fewest cloths, and then the one with the commonest field.
  So three stripes are a fess or a pale, and a one-pixel charge is a billet and not a goutte.
- A fess or a pale that runs under a cloth is taken to run on to the picture's edge. Checks that
  change only once across the picture are as broad as their broader piece.
- A speck in a bottom corner is a goutte on the cloth, and costs one coat. That needs the cloth to
  show in the next pixel of that row, or as more than a speck in the other corner.

Reciting:
- A cloth that reaches in from one side only has "no paces" on the other.
- With `--brief`, a line of like charges has no nickname or flourish. A charge's size is the one
  that's recited, even if the frame or a later coat hides some of it. Like charges in the very same
  place are each counted.

Files:
- A well-formed stack is accepted even if it has more coats than pixels, or if its cloths break the
  rules for cutting them, though `compress` never writes such a one.
- An output's name that promises another format is refused before the stack is read.
- An existing output file is replaced without asking. A command whose output is its own input file
  is refused, even if that's by a link or a redirected stream.
