import ./samples { Noise }

test "the billets are the clear ones that can't grow upward or sideways" (noise: Noise) {
  picture = noise.picture()
  (frame, strays) = (picture.frame, Mask.of_colour(picture, picture.pixels[0]))
  var found = List<Billet>(), expected = Set<Billet>()
  each_clear_billet(strays, frame, billet => found.push(billet))
  for top in 0..frame.height {
    for bottom in top + 1..=frame.height {
      for left in 0..frame.width {
        for right in left + 1..=frame.width {
          if is_clear(strays, frame, left, top, right, bottom)
              and not is_clear(strays, frame, left, top - 1, right, bottom)
              and not is_clear(strays, frame, left - 1, top, right, bottom)
              and not is_clear(strays, frame, left, top, right + 1, bottom) {
            _ = expected.add(Billet { left, top, breadth: right - left, depth: bottom - top })
          }
        }
      }
    }
  }

  expect Set.of(found) == expected and found.size == expected.size
}

fn is_clear(strays: Mask, frame: Frame, left: Int, top: Int, right: Int, bottom: Int) -> Bool {
  if left < 0 or top < 0 or right > frame.width { return false }
  for y in top..bottom {
    for x in left..right {
      if strays.has(x, y) { return false }
    }
  }

  true
}
