# Notes

## Open questions
- How small is "a small picture"? Here it's up to 256 pixels a side, and a larger one is refused.
- Does "short" count layers or bytes? Here it counts layers, and a patch is one layer.

## What must always hold
1. My picture comes back pixel for pixel, even if it's random noise.
2. A saved stack reads back as the stack that was saved.
3. A damaged file is refused. It's never painted wrongly, and never crashes the program.
4. The herald names every layer, and no others, in the order that they're painted.
5. The stack is short: a shield made of a few shapes comes back as a few layers, and no picture
   takes more layers than a plain field with patches would.
6. A hundred made-up shields take seconds.
7. A run that fails leaves my files as they were, and the output never replaces the input.
