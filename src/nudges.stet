// A large frame's catalogue is on a grid, so its best shape may be a few pixels out.
import ./fits { Choice, Fit }
import ./scenes { Scene }
import ./shape_codes { Code }
import ./shapes { Measure }

// Refines the winners of one contest. Most peels are far from most choices, so an earlier answer
// stands for as long as its fit hasn't changed.
pub type Refiner {
  // Counts only fall, so a shape never goes back to an earlier fit. Only its latest answer is kept.
  refinements: Map<Measures, Refinement> = Map(),
  latest: (Choice, Choice)? = none,  // the winner before the last peel, and its refinement
}

// A shape's measures, and whether its paint was the field's. A contest has one kind and one paint.
data Measures { values: [u16; 3], is_field: Bool }

data Refinement { first_fit: Fit, measures: Measures, fit: Fit }

fn Measures.of(choice: Choice) -> Measures {
  [first, second, third] = choice.code.measures
  Measures { values: [u16(first), u16(second), u16(third)], is_field: choice.fit.is_field }
}

pub fn Refiner.new() -> Refiner { Refiner {} }

// This has to be called after each peel.
pub fn Refiner.refine(edit self, winner: Choice?, scene: Scene) -> Choice? {
  latest = @latest.take()
  choice = try winner
  better = if latest is some((earlier, known))
      and earlier == choice
      and is_untouched(known.code, scene) {
    known
  } else {
    @recall(choice, scene) else @nudge(choice, scene)
  }

  @latest = (choice, better)
  better
}

fn Refiner.recall(self, choice: Choice, scene: Scene) -> Choice? {
  known = try @refinements.get(Measures.of(choice))
  if known.first_fit != choice.fit { return none }
  [first, second, third] = known.measures.values
  now = with_code(choice, Code { kind: choice.code.kind, measures: [first, second, third] }, scene)
  if now.fit == known.fit { now } else { none }
}

fn Refiner.nudge(edit self, choice: Choice, scene: Scene) -> Choice {
  better = nudged(choice, scene)
  @refinements[Measures.of(choice)] = Refinement {
    first_fit: choice.fit,
    measures: Measures.of(better),
    fit: better.fit,
  }

  better
}

// Whether the last peel surely left a shape's counts alone. It's only worth asking of the shapes
// that are slow to count.
fn is_untouched(code: Code, scene: Scene) -> Bool {
  rect = scene.last_peel?.loss.rect else return false
  shape = code.shape()
  match shape {
    :roundel(square) | :lozenge(square) => {
      max(square.left, rect.left) >= min(square.left + square.side, rect.right)
        or max(square.top, rect.top) >= min(square.top + square.side, rect.bottom)
    }
    // What an outline leaves bare only narrows from its top down.
    :bordure(_, _) | :surround(_) => [rect.top, rect.bottom - 1].all(y => {
      [left, right] = shape.spans(scene.catalogue.frame, y)
      left.end <= rect.left and rect.right <= right.start
    })
    else => false
  }
}

// Moves and resizes a shape, by ever smaller strides, for as long as that improves it.
fn nudged(start: Choice, scene: Scene) -> Choice {
  var choice = start, stride = scene.catalogue.step / 2
  var tried: Neighbourhood? = none
  while stride > 0 {
    decreases (stride, choice.fit.headroom())

    around = Neighbourhood(choice.code, stride)
    spec earlier = choice
    around.each_new(tried, code => {
      invariant choice == earlier or choice.fit.headroom() < earlier.fit.headroom()

      other = with_code(start, code, scene)
      if other.fit.saves_coats(scene.catalogue.slack()) and other.fit.outscores(choice.fit) {
        choice = other
      }
    })

    tried = around
    if choice.code == around.centre { stride -= 1 }
  }

  choice
}

// Weighs a shape, which needn't be in the catalogue, in the same paint as the choice.
inline fn with_code(choice: Choice, code: Code, scene: Scene) -> Choice {
  counts = scene.tallies.count(scene.catalogue, code, choice.paint)
  Choice { code, paint: choice.paint, fit: Fit.of(counts, choice.fit.is_field) }
}

// The shapes of the same kind whose measures are a stride away. The last measure is a size, and may
// change by two strides, so that a shape can grow or shrink about its centre.
data Neighbourhood { centre: Code, stride: Int, reaches: [Int; 3] }

fn Neighbourhood.new(centre: Code, stride: Int) -> Neighbourhood {
  reaches = match centre.kind.measure_count() {
    1 => [2, 0, 0]
    2 => [1, 2, 0]
    else => [1, 1, 2]
  }

  Neighbourhood { centre, stride, reaches }
}

inline fn Neighbourhood.has(self, place: Size, measure: Int) -> Bool {
  distance = (measure - @centre.measures[place]).abs()
  (distance <= @reaches[place] * @stride)
    & ((distance == 0) | (distance == @stride) | (distance == 2 * @stride))
}

// Visits the neighbours in order. Any that were in `tried` have already lost, so they're left out.
inline fn Neighbourhood.each_new(self, tried: Neighbourhood?, visit: fn(Code)) {
  [first, second, third] = @centre.measures
  old = tried else Neighbourhood { ..self, reaches: [0, 0, 0] }
  for i in -@reaches[0]..=@reaches[0] {
    a = Measure.of(first + i * @stride) else continue
    for j in -@reaches[1]..=@reaches[1] {
      b = Measure.of(second + j * @stride) else continue
      may_be_old = old.has(0, a) & old.has(1, b)
      for k in -@reaches[2]..=@reaches[2] {
        c = Measure.of(third + k * @stride) else continue
        if may_be_old & old.has(2, c) { continue }
        visit(Code { kind: @centre.kind, measures: [a, b, c] })
      }
    }
  }
}
