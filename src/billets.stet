// Finds the best billet to peel next. There are far too many to be in the catalogue, so only those
// are weighed that have no strays, and can't grow upward or sideways without one.
import ./bit_rows { Mask }
import ./channels { Paint }
import ./fits { Fit }
import ./pictures { Frame }
import ./scenes { Scene }
import ./shapes { Billet }

pub data Offer { billet: Billet, paint: Paint, fit: Fit }

pub fn best_offer(scene: Scene) -> Offer? {
  var best: Offer? = none
  for paint in 0..scene.tallies.paint_count {
    if not scene.remains.is_worth_a_layer(paint) { continue }
    each_clear_billet(scene.remains.strays_for(paint), scene.catalogue.frame, billet => {
      fit = Fit.of(scene.tallies.corners.count_billet(billet, paint), paint == scene.field)
      if fit.saves_coats(scene.catalogue.slack())
          and (best is not some(rival) or fit.outscores(rival.fit)) {
        best = Offer { billet, paint, fit }
      }
    })
  }

  best
}

// A billet that has begun, and whose right side is still to be found.
data Opened { left: Size, depth: Size }

// Goes along each row with the billets that stand on it, which end where a column is too short.
inline fn each_clear_billet(strays: Mask, frame: Frame, visit: fn(Billet)) {
  var clear_above = List.filled(frame.width + 1, 0), opened = List<Opened>()
  for y in 0..frame.height {
    for x in 0..frame.width {
      clear_above[x] = if strays.has(x, y) { 0 } else { clear_above[x] + 1 }
    }

    for x, depth in clear_above {
      var left = x
      while opened.last() is some(last) and last.depth > depth {
        left = last.left
        visit(Billet { left, top: y + 1 - last.depth, breadth: x - left, depth: last.depth })
        _ = opened.pop()
      }

      if depth > (opened.last()?.depth else 0) { opened.push(Opened { left, depth }) }
    }
  }
}
