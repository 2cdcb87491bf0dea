# Notes

## Open questions
- Cut cloths are the last layers, but an older shape is used wherever it would do. If one would do
  for the upper cloth only, should it still be used? For now it is, so an outline, a bordure or a
  base may be recited after a cut cloth.

## What must always hold
1. My picture comes back pixel for pixel, even if it's random noise.
2. A saved stack reads back as the stack that was saved.
3. A damaged file is refused. It's never painted wrongly, and never crashes the program.
4. The herald names every layer, and no others, in the order that they're painted.
5. A simple shield comes back in no more coats than it was painted in, at every size. It's at least
   24 pixels a side, and has only:
   - a field;
   - up to three of the program's roundels or lozenges, each at least 6 broad;
   - at most one of its outlines or bordures, with any base, and its shoulder in the middle half of
     the height. A bordure is from 2 pixels to an eighth of the shorter side broad.

   No shape has the field's colour. The square around each charge is at least a pixel clear of the
   others, of the outline or bordure, and of the picture's edge.

   Any other shield of a few shapes comes back as a few coats too, with these exceptions: dotted
   lines, chequers, diagonal stripes and, above 40 pixels a side, shapes that are off the search's
   grid or finer than it. No picture takes more coats than a plain field with patches would.
6. A hundred made-up shields take seconds, and a simple shield of 256 by 256 takes under a second.
   With `--bespoke`, a hundred small shields still take seconds, and no picture takes over ten.
7. A run that fails leaves my files as they were, and the output never replaces the input.
8. No input is read far past 4 MiB. A longer one is refused, without waiting for its end.
9. With `--bespoke`, my picture never takes more coats than without. Unless it takes fewer, the file
   is the same, byte for byte.
10. With `--bespoke`, a tailored shield takes no more coats than it was painted in, at every size.
    It's at least 24 pixels a side, and has only these, in this order:
    - a field;
    - at most one pattern, fess or pale;
    - up to three charges, which are billets, or roundels or lozenges at least 6 broad. The box
      around each is at least a pixel clear of the others, the cloths and the picture's edge;
    - up to two cut cloths.

    No two coats share a colour, unless both are charges.
11. My old files still open as they did.

## The coats that `--bespoke` adds
- A cut cloth reaches in any distance from each side, on each row. It covers both bottom corners, and
  leaves at least a third of the picture bare, on consecutive rows. There are at most two, as the
  last layers, and the lower reaches at least as far as the upper.
- A pattern is barry, paly or chequy. It divides the whole picture into rows, columns or both, and
  paints alternate pieces, leaving the top left one bare. Its rows have one depth and its columns one
  breadth, from 1 up, though the first and last may be cut short.
- A billet is any upright rectangle.
- Where it takes fewer coats, a tailored shield is recited in the order of rule 10, with its charges
  in the reading order of their boxes' top left corners.
- A fess, pale, canton, quartering, outline or bordure is used wherever it would do in a new coat's
  place. So is barry or paly in chequy's.
- A cross, bend or chevron in any cut takes about as many coats as in the program's own outline. A
  chequy fess, or a cross that stops short of the edges, takes a few.
- A cut that's as smooth as a heater's costs at most a byte a row in the file.
- A cloth's rows are recited from the top, and neighbours with the same reach go together. A row
  that's wholly covered is "right across".

## Other rules
- "Short" counts coats, and not bytes. The field is one, and so is each layer and each patch.
- Bitmasks are a means to speed. A candidate shape needs no mask of its own.
- A well-formed stack is accepted even if it has more coats than pixels, though `compress` never
  writes one.
- Only a picture's pixels are kept. A PPM comes back as P6 with no comments, and letters with LF.
- Spaces at the end of a row of letters, and blank lines at the end of the picture, are ignored.
- A PPM whose largest value isn't 255 is refused, since scaling would change its numbers.
- A picture with a colour that isn't exactly a tincture can't be painted as letters. The herald
  names such a colour by the nearest tincture, and adds its hex code.
- Only the 16 commonest colours can have layers. Any others are patched.
- Patches are painted and recited after all the shapes, in reading order.
- A simple shield's outline or bordure is painted and recited first, and then its charges, from the
  top down. A charge may lie on either side of an outline.
- An existing output file is replaced without asking. A command whose output is its own input file
  is refused, even if that's by a link or a redirected stream.
- The same picture always gives the same file, and the same seed the same shield.
