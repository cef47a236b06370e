// Who gets room in a layout with panels and sheets. Each group is judged by itself.
import pixelsnap { Snapped }
import random

import ./helpers/framed_sketches { busy_sketch, framed_sketch }
import ./helpers/sketch {
  Frame, Interval, Request, Sketch, nearest, pixel, place_of, random_rows, size_in, width_of,
  with_gaps,
}
import ./models/groups { Group, groups_of, strokes_in }
import ./models/links { left_alone, members }
import ./models/room { Limit, exactly, has_room, reserved }

test "strokes inside get the width that was settled outside, if there's room at that width" (
  seed: u64,
) {
  var rng = random.new(seed)
  sketch = busy_sketch(edit rng)
  (snapped, groups) = (sketch.snap(), groups_of(sketch))
  var settled = Map.of(
    sketch.strokes.map(stroke => place_of(sketch, stroke).size()),
    size => (size, max(nearest(size), 1)),
  )
  for stroke in groups
      .filter(group => group.frame == 0)
      .flat_map(group => strokes_in(sketch, group)) {
    if not snapped.lacking_room.has(stroke) {
      settled[place_of(sketch, stroke).size()] = width_of(snapped, stroke)
    }
  }

  for group in groups.filter(group => group.frame != 0) {
    strokes = strokes_in(sketch, group).filter(stroke => place_of(sketch, stroke).size() > 0)
    wanted = strokes.map(
      stroke => exactly(place_of(sketch, stroke), settled[place_of(sketch, stroke).size()])
    )
    got = strokes.map(stroke => exactly(place_of(sketch, stroke), width_of(snapped, stroke)))
    expect (got == wanted) == has_room(sketch, snapped, group, wanted)
    for at, stroke in strokes {
      expect snapped.lacking_room.has(stroke) == (got[at] != wanted[at])
      if got[at] == wanted[at] { continue }

      is_alike = wanted.map(limit => limit.interval.size() == wanted[at].interval.size())
      limits = List.filled_by(strokes.size, other => if is_alike[other] {
        wanted[other]
      } else {
        got[other]
      })

      expect not has_room(sketch, snapped, group, limits)
    }
  }
}

fn share_of(request: Request, group: Group) -> Request {
  parts =
    request.parts.filter(part => request.dimension == group.dimension and group.parts.has(part))
  Request { parts, dimension: group.dimension }
}

fn sizes_that_fit(
  sketch: Sketch,
  snapped: Snapped,
  group: Group,
  parts: [Interval],
  limits: [Limit],
) -> List<Int> {
  List
    .filled_by(2 * parts[0].size() / pixel + sketch.parts.size + 1, size => Int(size))
    .filter(size => {
      has_room(sketch, snapped, group, limits + parts.map(part => exactly(part, size)))
    })
}

// Returns the size that's closest to the parts' mean, rounded.
fn closest(sizes: [Int], parts: [Interval]) -> Int? {
  // Sizes are rounded down to subpixels before their mean is taken.
  mean = parts.sum(part => part.size() * 65_536 / pixel) / parts.size
  ideal = (mean + 32_768) / 65_536
  sizes.min_by(size => (size - ideal).abs())
}

test "each share of a split request takes the size that fits and is closest to its own mean" (
  seed: u64,
) {
  var rng = random.new(seed)
  var sketch = framed_sketch(edit rng, max_parts: 12)
  (sketch.borders, sketch.strokes) = (Map(), [])
  unasked = sketch.snap()
  sketch.add_random_request(edit rng)
  (snapped, request) = (sketch.snap(), sketch.requests[0])
  for group in groups_of(sketch) {
    parts = members(sketch, share_of(request, group))
    if parts.is_empty() or parts.size == request.parts.size { continue }

    got = Map.of_pairs(group.edges(sketch, snapped))
    if parts.any(a => parts.any(b => a.size() - b.size() > pixel)) {
      before = Map.of_pairs(group.edges(sketch, unasked))
      expect with_gaps(parts).all(part => size_in(got, part) == size_in(before, part))
      continue
    }

    fitting =
      sizes_that_fit(sketch, snapped, group, parts, reserved(sketch, snapped, unasked, group))
    size = closest(fitting, parts) else continue
    expect parts.all(part => size_in(got, part) == size)
  }
}

test "a square takes the closest size that fits, or if it's split, its outer side's" (seed: u64) {
  var rng = random.new(seed)
  var sketch = framed_sketch(edit rng, max_parts: 8)
  if each(false, true) { sketch.frames.clear() }
  if rng.below(2) == 0 { sketch.mark_random_strokes(edit rng) }
  sketch.add_random_square(edit rng)
  (snapped, unasked) = (sketch.snap(), Sketch { ..sketch, requests: [] }.snap())
  part = sketch.requests[0].parts[0]
  homes = groups_of(sketch).filter(group => group.parts.has(part)).sorted_by(group => group.frame)
  sides = homes.map(group => sketch.exact(part, group.dimension))
  fitting = [0, 1].map(at => {
    limits = reserved(sketch, snapped, unasked, homes[at])
    sizes_that_fit(sketch, snapped, homes[at], [sides[at]], limits)
  })

  (got, before) = (snapped.rects[part], unasked.rects[part])
  (outer, inner) = (homes[0].dimension, homes[1].dimension)
  is_split = homes[0].frame != homes[1].frame
  if is_split { expect got.size(outer) == closest(fitting[0], sides[..1]) }

  if (sides[0].size() - sides[1].size()).abs() > pixel {
    expect got.size(inner) == before.size(inner) and (is_split or snapped.rects == unasked.rects)
    return
  }

  // A request that's refused may still have the edges placed differently, so any two sizes will do.
  choices = if is_split { fitting[0].filter(size => size == got.size(outer)) } else { fitting[0] }
  size = closest(choices.filter(choice => fitting[1].has(choice)), sides)
  expect size == if got.width == got.height { got.width } else { none }
}

test "a share is unequal only if it's left alone or its group has no room for it" (seed: u64) {
  var rng = random.new(seed)
  sketch = busy_sketch(edit rng)
  (snapped, unasked) = (sketch.snap(), Sketch { ..sketch, requests: [] }.snap())
  for group in groups_of(sketch) {
    requests = sketch.requests.map(request => share_of(request, group))
    shares = requests.map(request => members(sketch, request))
    got = Map.of_pairs(group.edges(sketch, snapped))
    are_met = shares.map(parts => parts.all(part => size_in(got, part) == size_in(got, parts[0])))
    var limits = reserved(sketch, snapped, unasked, group)
    for at, parts in shares {
      if are_met[at] {
        limits.extend(parts.map(part => exactly(part, size_in(got, part))))
      }
    }

    for at, is_left_alone in left_alone(Sketch { ..sketch, requests }) {
      if are_met[at] or is_left_alone { continue }
      expect sizes_that_fit(sketch, snapped, group, shares[at], limits).is_empty()
    }
  }
}

test "requests share out a panel just as they would a root of its size" (seed: u64) {
  var rng = random.new(seed)
  alone = random_rows(edit rng)

  // The panel is the second part, and the root is twice as wide.
  var framed = Sketch { ..alone, parts: [alone.parts[0]] + alone.parts }
  framed.parts[0].across.end *= 2
  framed.frames.push(Frame { part: 1, dimension: :width, is_sheet: false })
  for edit part in framed.parts[2..] { part.parent = 1 }
  for edit request in framed.requests { request.parts = request.parts.map(part => part + 1) }

  (expected, snapped) = (alone.snap(), framed.snap())
  expect snapped.rects[1..] == expected.rects and snapped.unmet_requests == expected.unmet_requests
}
