// How the search judges a shape.
import ./catalogues { Slack }
import ./channels { Counts, Paint }
import ./shape_codes { Code }

// How well a shape in one colour suits what remains of the picture.
pub data Fit {
  matches: u16,    // its pixels of that colour
  strays: u16,     // its other pixels, which have to come off first as patches
  edges: u16,      // the seams on its border where the colour changes
  splits: u16,     // the seams on its border where it doesn't
  is_field: Bool,  // whether that colour is the field's
}

pub data Choice { code: Code, paint: Paint, fit: Fit }

pub fn Fit.of(counts: Counts, is_field: Bool) -> Fit {
  Counts { matches, pixels, edges, splits } = counts
  Fit { matches, strays: pixels -% matches, edges, splits, is_field }
}

// A layer is one coat, and each stray is another. Together they have to beat patching the matches.
// But the field's own pixels need no patches, so a shape in its colour is only of use for its
// edges. It may have `slack` strays for each.
pub fn Fit.saves_coats(self, slack: Slack) -> Bool {
  1 + Int(@strays) < @matches and (not @is_field or @strays <= slack * @edges)
}

// The weights come from trials on made-up shields, where halving or doubling one changed little.
// Area in the field's colour counts for less, since the field may well paint it for nothing.
pub const edge_weight = 64
pub const area_weight = 4
pub const least_burden = 4

pub fn Fit.merit(self) -> Int {
  edge_weight * Int(@edges) + (if @is_field { 1 } else { area_weight }) * Int(@matches)
}

pub fn Fit.burden(self) -> Int { least_burden + Int(@splits) + @strays }

pub fn Fit.score(self) -> F64 { F64(@merit()) / F64(@burden()) }

pub inline fn Fit.outscores(self, other: Fit) -> Bool {
  claim if result { @headroom() < other.headroom() } by {
    prove if result {
      (@merit() << 36) >= ((other.merit() << 36) / other.burden() + 1) * @burden()
    }
  }

  @merit() * other.burden() > other.merit() * @burden()
}

// How far a score is below a ceiling, in steps so fine that no two scores share one. So a score
// can't rise forever.
pub spec fn Fit.headroom(self) -> Int {
  opaque

  claim result >= 0

  (1 << 60) - (@merit() << 36) / @burden()
}

// A tie goes to the earlier paint, then to the earlier kind, and then to the lower rank.
pub fn Choice.beats(self, rival: Choice?) -> Bool {
  other = rival else return true
  lead = @fit.merit() * other.fit.burden() - other.fit.merit() * @fit.burden()
  if lead != 0 { return lead > 0 }
  (@paint, @code.kind.number(), catalogues.rank(@code))
    < (other.paint, other.code.kind.number(), catalogues.rank(other.code))
}

// A shape that saves coats has fewer strays than matches, and at most four splits for each pixel.
// So its score is higher than this.
pub const lowest_score: F32 = 0.1
