import ./colours { Tincture }
import ./letters

fn backdrops_of(drawing: Str) -> List<Colour> { Tracer(letters.parse(drawing)).backdrops() }

// What a Parchment cloth leaves bare of the last row.
fn bare_foot(drawing: Str) -> (Int, Int) {
  picture = letters.parse(drawing)
  tracing = Tracer(picture).trace(Opening.whole(picture.frame), Tincture.parchment.colour)
  foot = tracing.opening.rows[picture.frame.height - 1]
  (foot.start, foot.end)
}

test "the backdrop has the bottom left corner's colour, or one more if that's a speck" {
  (parchment, sable) = (Tincture.parchment.colour, Tincture.sable.colour)
  expect backdrops_of(".oog\n.oog") == [parchment]
  expect backdrops_of(".oo.\nsoo.") == [sable, parchment]
  expect backdrops_of(".oo.\ns.og") == [sable, parchment]
  expect backdrops_of("goo.\n.oo.") == [parchment]
}

test "a cloth runs under a corner speck if it shows beside it, or solidly in the other corner" {
  expect bare_foot("..ooo\ns.ooo") == (2, 5)
  expect bare_foot(".ooo.\nsooo.") == (1, 4)
}

test "a corner speck stops a cloth that shows in neither place" {
  expect bare_foot(".ooo.\nsooog") == (0, 5)
}
