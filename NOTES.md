# Notes

## Open questions
- How small is "a small picture"? Here it's up to 256 pixels a side, and a larger one is refused.
- Does "short" count layers or bytes? Here it counts layers, and a patch is one layer.
- Should a dotted line be a layer? Here a speck, which is a pixel with no neighbour of its colour, is
  patched before the search. So a steep chevron that's one pixel deep can take a coat for each dot.
  Searching a second time with the specks left in could find it, in about twice the time.

## What must always hold
1. My picture comes back pixel for pixel, even if it's random noise.
2. A saved stack reads back as the stack that was saved.
3. A damaged file is refused. It's never painted wrongly, and never crashes the program.
4. The herald names every layer, and no others, in the order that they're painted.
5. The stack is short: a shield made of a few shapes comes back as a few layers, and no picture
   takes more layers than a plain field with patches would.
6. A hundred made-up shields take seconds.
7. A run that fails leaves my files as they were, and the output never replaces the input.

## Other rules
- Only a picture's pixels are kept. A PPM comes back as P6 with no comments, and letters with LF.
- Spaces at the end of a row of letters, and blank lines at the end of the picture, are ignored.
- A PPM whose largest value isn't 255 is refused, since scaling would change its numbers.
- A picture with a colour that isn't exactly a tincture can't be painted as letters. The herald
  names such a colour by the nearest tincture, and adds its hex code.
- Only the 16 commonest colours can have layers. Any others are patched.
- Patches are painted and recited after all the shapes, in reading order.
- An existing output file is replaced without asking. A command whose output is its own input file
  is refused, even if that's by a link or a redirected stream.
- The same picture always gives the same file, and the same seed the same shield.
