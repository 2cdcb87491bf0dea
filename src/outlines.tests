import ./shapes { Base, Shape }

fn expect_as_defined(outline: Outline, inset: Measure, frame: Frame) {
  var openings: Openings = [1; 256 + 32]
  find_openings(outline, inset, frame, edit openings)
  for y in 0..frame.height {
    [left, _] = Shape.bordure(outline, inset).spans(frame, y)
    expect openings[y] == max(frame.width.ceil_div(2) - left.end, 0)
  }

  expect openings[frame.height..].all(opening => opening == 0)
}

test "any bordure has the openings that its spans leave" (
  base: Base,
  shoulder: u8,
  inset: u8,
  frame: Frame,
) {
  expect_as_defined(Outline { base, shoulder }, inset / 4, frame)
}

test "each outline has the openings that its spans leave, in the largest frames and a small one" {
  (width, height) = each((256, 256), (255, 256), (32, 36))
  base = each(Base.all)
  for shoulder in 0..=height + 1 {
    expect_as_defined(Outline { base, shoulder }, shoulder % 3, Frame { width, height })
  }
}
