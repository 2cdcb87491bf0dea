// These compare the bit tricks with plain versions that go a pixel at a time.
import random
import ./samples { Blots }

// Checks each pixel of the frame, and that there are none outside it.
fn Mask.expect_just(self, frame: Frame, is_wanted: fn(Size, Size) -> Bool) {
  var count = 0
  for y in 0..frame.height {
    for x in 0..frame.width {
      expect @has(x, y) == is_wanted(x, y)
      count += Int(@has(x, y))
    }
  }

  expect @count() == count
}

fn across(part: Part, x: Size, y: Size) -> (Size, Size) {
  (x + Int(part is :seam_beside), y + Int(part is :seam_below))
}

test "a shape's mask has just the pixels that it covers" (blots: Blots) {
  (frame, shape) = (blots.frame(), blots.shape())
  Mask.of_shape(shape, frame).expect_just(frame, (x, y) => shape.covers(frame, x, y))
}

test "a bespoke shape's mask has just the pixels that it covers" (blots: Blots) {
  var rng = random.new(blots.seed)
  frame = blots.frame()
  for shape in samples.bespoke_shapes(edit rng, frame) {
    Mask.of_shape(shape, frame).expect_just(frame, (x, y) => shape.covers(frame, x, y))
  }
}

test "a speck has no neighbour of its own colour" (blots: Blots) {
  picture = blots.picture()
  Mask.without_specks(picture).expect_just(picture.frame, (x, y) => {
    var alike = 0
    for near_y in max(y - 1, 0)..min(y + 2, picture.frame.height) {
      near = picture.row(near_y)[max(x - 1, 0)..min(x + 2, picture.frame.width)]
      alike += near.count(pixel => pixel == picture.row(y)[x])
    }

    alike > 1
  })
}

test "seams join each pixel to the next, across words but not across rows" (
  blots: Blots,
  part: Part,
) {
  picture = blots.picture()
  (frame, colour) = (picture.frame, picture.pixels[0])
  Mask.of_colour(picture, colour).inner_seams(part).expect_just(frame, (x, y) => {
    (next_x, next_y) = across(part, x, y)
    next_x < frame.width
      and next_y < frame.height
      and picture.row(y)[x] == colour
      and picture.row(next_y)[next_x] == colour
  })
}

test "a peel takes what touches its shape, and reports it as runs" (blots: Blots, part: Part) {
  (picture, shape) = (blots.picture(), blots.shape())
  frame = picture.frame
  before = Mask.of_colour(picture, picture.pixels[0]).inner_seams(part)
  var after = copy before, lost = List<Run>(), kept = List<Run>()
  after.peel(part, Mask.of_shape(shape, frame), shape.rows(frame), edit lost)
  after.list_runs(edit kept)

  expect lost.is_sorted_by(run => (run.y, run.start))
  expect (lost + kept).sum(run => Int(run.end - run.start)) == before.count()
  for (runs, is_lost) in [(lost, true), (kept, false)] {
    for Run { y, start, end } in runs {
      for x in start..end {
        (next_x, next_y) = across(part, x, y)
        expect before.has(x, y)
        expect is_lost == (shape.covers(frame, x, y) or shape.covers(frame, next_x, next_y))
      }
    }
  }
}
