import ./plain/search
import ./shapes { Shape }

fn new_neighbours(around: Neighbourhood, tried: Neighbourhood?) -> List<Code> {
  var codes = List<Code>()
  around.each_new(tried, code => codes.push(code))
  codes
}

test "the neighbours are the plain search's, less those that were tried" (shape: Shape, pick: u8) {
  if shape.is_bespoke() { return }  // Only the catalogue's shapes are nudged.
  stride = Int(pick) % 3 + 1
  first = Neighbourhood(Code.of(shape), stride)
  tried = new_neighbours(first, none)
  expect tried.map(code => code.shape()) == search.neighbours(shape, stride)

  centre = tried[Int(pick) % tried.size]
  all = search.neighbours(centre.shape(), stride).map(other => Code.of(other))
  expect new_neighbours(Neighbourhood(centre, stride), first)
    == all.filter(code => code != first.centre and not tried.has(code))
}
