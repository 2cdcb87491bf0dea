import ./plain/catalogues as plain_catalogues
import ./samples { Blots }

fn Catalogue.codes(self) -> List<Code> {
  var codes = List<Code>()
  for block in @blocks {
    for batch in block.batches {
      for lane in 0..batch.size { codes.push(@code(block.kind, batch, lane)) }
    }
  }

  codes
}

fn expect_plain_shapes(frame: Frame) {
  catalogue = Catalogue(frame)
  plain = plain_catalogues.shapes_for(frame).map(shape => Code.of(shape))
  expect catalogue.shape_count == plain.size
  expect catalogue.codes().sorted_by(code => (code.kind.number(), rank(code)))
    == plain.sorted_by(code => code.kind.number())
}

test "the batches have the plain catalogue's shapes, ranked in its order" (blots: Blots) {
  expect_plain_shapes(blots.frame())
}

test "the smallest frame, a shield's and the largest have the plain catalogue's shapes" {
  (width, height) = each((1, 1), (32, 36), (200, 225), (256, 256))
  expect_plain_shapes(Frame { width, height })
}
