// A slow, plain way to tell which requests are left alone. It knows nothing of panels or sheets.
import pixelsnap { Dimension }

import ../helpers/sketch { Interval, Request, Sketch, pixel }

pub fn members(sketch: Sketch, request: Request) -> List<Interval> {
  request.parts.map(part => sketch.exact(part, request.dimension))
}

// Returns the exact widths and heights that a request wants to be one size.
pub fn sides(sketch: Sketch, request: Request) -> List<(Dimension, Interval)> {
  Dimension.all.flat_map(dimension => {
    request.along(dimension).map(part => (dimension, sketch.exact(part, dimension)))
  })
}

// For each request, whether it would tie together parts that are over a pixel apart in size, by
// itself or through earlier requests that weren't left alone.
pub fn left_alone(sketch: Sketch) -> List<Bool> {
  var verdicts = List<Bool>(), heeded = List<Request>()
  for request in sketch.requests {
    var tied = Set.of(sides(sketch, request))
    for _ in heeded {
      for earlier in heeded {
        others = sides(sketch, earlier)
        if others.any(side => tied.has(side)) { tied.extend(others) }
      }
    }

    is_too_far = tied.any(a => tied.any(b => a.1.size() - b.1.size() > pixel))
    verdicts.push(is_too_far)
    if not is_too_far { heeded.push(request) }
  }

  verdicts
}
