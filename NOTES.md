# Notes

## Open questions
None.

## What must always hold
1. My picture comes back pixel for pixel, even if it's random noise.
2. A saved stack reads back as the stack that was saved.
3. A damaged file is refused. It's never painted wrongly, and never crashes the program. Nothing of
   it is recited, with or without `--brief`.
4. The herald names every layer, and no others, in the order that they're painted, with or without
   `--brief`.
5. A simple shield comes back in no more coats than it was painted in, at every size. It's at least
   24 pixels a side, and has only:
   - a field;
   - up to three of the program's roundels or lozenges, each at least 6 broad;
   - at most one of its outlines or bordures, with any base, and its shoulder in the middle half of
     the height. A bordure is from 2 pixels to an eighth of the shorter side broad.

   No shape has the field's colour. The square around each charge is at least a pixel clear of the
   others, of the outline or bordure, and of the picture's edge.

   Any other shield of a few shapes comes back as a few coats too, with these exceptions:
   - dotted lines, chequers and diagonal stripes;
   - a charge that runs off the picture, unless rule 14 covers it. It can take dozens of coats, and
     about 150 on a large shield;
   - above 40 pixels a side, shapes that are off the search's grid or finer than it. Large ones can
     take hundreds of coats;
   - with `--bespoke`, a bend in a drawn border, which can take nearly 50 coats for 4;
   - with `--bespoke`, a drawn shield that fills under a third of its picture. It gets no cut cloth,
     and can take 200 coats for 3, so crop it first.

   No picture takes more coats than a plain field with patches would.
6. A hundred made-up shields take seconds, and a simple shield of 256 by 256 takes under a second.
   With `--bespoke`, a hundred small shields still take seconds, and no picture takes over ten.
7. A run that fails leaves my files as they were, and the output never replaces the input.
8. No input is read far past 4 MiB. A longer one is refused, without waiting for its end.
9. With `--bespoke`, my picture never takes more coats than without. Unless it takes fewer, the file
   is the same, byte for byte.
10. With `--bespoke`, a tailored shield takes no more coats than it was painted in, at every size.
    It's at least 24 pixels a side, and has only these, in this order:
    - a field;
    - at most one pattern, fess or pale;
    - up to three charges, which are billets, or roundels or lozenges at least 6 broad. The box
      around each is at least a pixel clear of the others, the cloths and the picture's edge;
    - up to two cut cloths.

    No two coats share a colour, unless both are charges. README.md defines the new coats.
11. My old files still open as they did.
12. Without `--brief`, the herald says word for word what he said before there was such an option.
13. No goutte lies in a charge that shows whole, unless that's shorter. That's any of the program's
    roundels or lozenges that's at least 4 broad, is wholly in view, touches nothing else of its
    colour, and has a colour that may have layers.
14. A lone shape comes back in no more coats than it was painted in, at every size. Its picture is at
    least 24 pixels a side, and has a plain field with just one of these:
    - a bordure of any breadth, with its shoulder in the middle half of the height, and perhaps inside
      an outline of the same base and shoulder;
    - a roundel or a lozenge, from 6 to the shorter side broad. It may run off the foot or the right
      edge, if at least half of it shows.
15. Every goutte that `compress` writes changes its pixel.
16. No change makes made-up shields take more coats on average, or noticeably longer to compress.

## Other rules
- "Short" counts coats, and not bytes. The field is one, and so is each layer and each patch.
- Bitmasks are a means to speed. A candidate shape needs no mask of its own.
- A well-formed stack is accepted even if it has more coats than pixels, though `compress` never
  writes one.
- Only a picture's pixels are kept. A PPM comes back as P6 with no comments, and letters with LF.
- Spaces at the end of a row of letters, and blank lines at the end of the picture, are ignored.
- A PPM whose largest value isn't 255 is refused, since scaling would change its numbers.
- A picture with a colour that isn't exactly a tincture can't be painted as letters. The herald
  names such a colour by the nearest tincture, and adds its hex code.
- Only the 16 commonest colours can have layers, apart from a cut cloth or a pattern. Any others
  are patched.
- Patches are painted and recited after all the shapes, in reading order.
- A charge shows whole even if it meets its own colour at a pixel's corner. If the search misses one,
  it's recited after the shapes that were found, but before any cut cloth. One that's 4 broad is
  called a roundel, as a lozenge of that size has the same pixels.
- A simple shield's outline or bordure is painted and recited first, and then its charges, from the
  top down, unless `--bespoke` finds fewer coats. A charge may lie on either side of an outline.
- If a tailored shield can be read in several ways that are as short, the one with the fewest new
  coats is taken, then the one with the fewest cloths, and then the one with the commonest field.
  So three stripes are a fess or a pale, and a one-pixel charge is a billet and not a patch.
- A fess or a pale that runs under a cloth is taken to run on to the picture's edge. Checks that
  change only once across the picture are as broad as their broader piece.
- An older shape is used for the upper cloth wherever it would do. So an outline, a bordure or a base
  may be recited after a cut cloth.
- With `--bespoke`, a speck in a bottom corner is a goutte on the cloth, and costs one coat. That
  needs the cloth to show in the next pixel of that row, or as more than a speck in the other corner.
- A cloth that reaches in from one side only has "no paces" on the other.
- A well-formed stack is accepted even if its cloths break the rules for cutting them, though
  `compress` never writes one.
- `proclaim --brief` gives one line to each run of two or more like charges. They're alike if they're
  all roundels, all lozenges or all billets, of exactly the same colour and size. The line has their
  number, kind, colour and size, and then each one's place, with no nickname or flourish. Each still
  counts as a coat in the greeting and the farewell. Any other coat that's painted between two like
  charges ends the run, even if it touches neither.
- A charge's size is the one that's recited, even if the frame or a later coat hides some of it. Like
  charges in the very same place are each counted.
- An output's name that promises another format is refused before the stack is read. Only `paint` and
  `invent` look at the name. A PNG is known by its first bytes, whatever it's called.
- An existing output file is replaced without asking. A command whose output is its own input file
  is refused, even if that's by a link or a redirected stream.
- The same picture always gives the same file, and the same seed the same shield.
