// What the search for the next layer has to go on.
import ./catalogues { Block, Catalogue }
import ./channels { Paint }
import ./pictures { Rect }
import ./remains { Loss, Remains }
import ./shape_codes { Kind }
import ./tallies { Tallies }
import ./vectors { LaneBits, bits_where }

pub data Scene {
  catalogue: read Catalogue,
  remains: read Remains,
  tallies: read Tallies,
  field: Paint,
  last_peel: Peel?,
}

pub data Peel { loss: Loss, old_field: Paint }

// Whether the last peel changed how much a paint's area counts for.
pub fn Scene.has_reweighed(self, paint: Paint) -> Bool {
  @last_peel is some(peel) and (paint == peel.old_field) != (paint == @field)
}

// For each block, sets a bit for each batch whose counts the last peel may have changed.
pub simd fn Scene.find_touched(self, blocks: [Block], edit touched: [LaneBits]) {
  peel = @last_peel else return
  var kind: Kind? = none, extent = peel.loss.rect
  for at, block in blocks {
    if block.kind != kind {
      (kind, extent) = (block.kind, @extent_for(block.kind, peel.loss.rect))
    }

    (left, top) = (u16(extent.left), u16(extent.top))
    (right, bottom) = (u16(extent.right), u16(extent.bottom))
    touched[at] = bits_where(k => {
      (max(block.lefts[k], left) < min(block.rights[k], right))
        & (max(block.tops[k], top) < min(block.bottoms[k], bottom))
    })
  }
}

// Gives a rectangle in the terms that a block of this kind uses.
fn Scene.extent_for(self, kind: Kind, rect: Rect) -> Rect {
  if not kind.is_band() { return rect }
  levels = @tallies.bands.levels(kind, rect)
  Rect { ..rect, left: max(levels.start, 0), right: max(levels.end, 0) }
}
