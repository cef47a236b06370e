// Who gets room when several thicknesses and requests compete for it, in layouts that may have
// borders, a max_shift and parts that stick out, but no panels or sheets.
import pixelsnap { Dimension, RequestId, Snapped, Stroke }
import random { Rng }

import ./helpers/sketch {
  Request, Sketch, nearest, pixel, place_of, random_ladder, random_rows, random_sketch,
  random_stripes, size_in, width_of,
}
import ./models/groups { group_of, groups_of }
import ./models/links { left_alone, members, sides }
import ./models/room { Limit, exactly, far, has_room, reserved }

fn stroked_sketch(edit rng: Rng) -> Sketch {
  var sketch = random_sketch(edit rng, max_parts: 8, max_size: [40, 120, 300][rng.below(3)])
  for _ in 0..rng.below(3) { sketch.add_random_border(edit rng) }
  sketch.mark_random_strokes(edit rng)
  if rng.below(2) == 0 { sketch.max_shift = rng.below(3) }
  sketch
}

// Returns the strokes' exact thicknesses, thinnest first, without those that have none.
fn thicknesses(sketch: Sketch) -> List<Int> {
  Set.of(sketch.strokes.map(stroke => place_of(sketch, stroke).size()))
    .keys()
    .filter(size => size > 0)
    .sorted()
}

fn strokes_of(sketch: Sketch, thickness: Int) -> List<Stroke> {
  sketch.strokes.filter(stroke => place_of(sketch, stroke).size() == thickness)
}

// The least and the greatest width that each stroke may have.
type Widths = Map<Stroke, (Int, Int)>

fn strokes_fit(sketch: Sketch, snapped: Snapped, widths: Widths) -> Bool {
  groups_of(sketch).all(group => {
    limits = widths.filter_map((stroke, (low, high)) => {
      if stroke.thickness != group.dimension { return none }
      Limit { interval: place_of(sketch, stroke), low, high }
    })

    has_room(sketch, snapped, group, limits)
  })
}

fn with_width(widths: Widths, strokes: [Stroke], width: Int) -> Widths {
  var changed = widths
  for stroke in strokes { changed[stroke] = (width, width) }
  changed
}

fn rounded_both_ways(thickness: Int) -> (Int, Int) {
  (max(thickness / pixel, 1), thickness.ceil_div(pixel))
}

test "strokes lack room only if there's none beside the other strokes" (seed: u64) {
  var rng = random.new(seed)
  var sketch = stroked_sketch(edit rng)
  for _ in 0..rng.below(3) { sketch.add_random_request(edit rng) }
  snapped = sketch.snap()
  widths = Map.of(
    sketch.strokes,
    stroke => (stroke, (width_of(snapped, stroke), width_of(snapped, stroke))),
  )
  for thickness in thicknesses(sketch) {
    strokes = strokes_of(sketch, thickness)
    (thinner, thicker) = rounded_both_ways(thickness)
    fits = [thinner, thicker].any(
      width => strokes_fit(sketch, snapped, with_width(widths, strokes, width))
    )
    expect strokes.any(stroke => snapped.lacking_room.has(stroke)) == not fits
  }
}

test "if there's a pixel for every stroke, they all show" (seed: u64) {
  var rng = random.new(seed)
  sketch = stroked_sketch(edit rng)
  snapped = sketch.snap()
  strokes = sketch.strokes.filter(stroke => place_of(sketch, stroke).size() > 0)
  expect strokes.all(stroke => width_of(snapped, stroke) >= 1)
    == strokes_fit(sketch, snapped, Map.of(strokes, stroke => (stroke, (1, far))))
}

test "thinner strokes choose first, and take the nearest width that fits" (seed: u64) {
  var rng = random.new(seed)
  sketch = stroked_sketch(edit rng)
  snapped = sketch.snap()
  var widths = Widths()
  for thickness in thicknesses(sketch) {
    for stroke in strokes_of(sketch, thickness) { widths[stroke] = rounded_both_ways(thickness) }
  }

  // Once some strokes don't fit, the rest have what's left after those are nudged.
  for thickness in thicknesses(sketch) {
    strokes = strokes_of(sketch, thickness)
    (thinner, thicker) = rounded_both_ways(thickness)
    choices = [max(nearest(thickness), 1), thinner, thicker]
    width = choices.first_where(
      choice => strokes_fit(sketch, snapped, with_width(widths, strokes, choice))
    ) else return
    expect strokes.all(stroke => width_of(snapped, stroke) == width)
    widths = with_width(widths, strokes, width)
  }
}

test "thicker strokes take no more than a pixel each of the room that thinner ones need" (
  seed: u64,
) {
  var rng = random.new(seed)
  for sketch in [stroked_sketch(edit rng), random_stripes(edit rng)] {
    snapped = sketch.snap()
    visible = sketch.strokes.filter(stroke => place_of(sketch, stroke).size() > 0)
    var widths = Map.of(visible, stroke => (stroke, (1, far)))
    for thickness in thicknesses(sketch) {
      strokes = strokes_of(sketch, thickness)
      (thinner, thicker) = rounded_both_ways(thickness)
      for stroke in strokes { widths[stroke] = (thinner, thicker) }
      if not strokes_fit(sketch, snapped, widths) { break }
      expect strokes.all(stroke => thinner <= width_of(snapped, stroke) <= thicker)
    }
  }
}

// Returns what no request may take in each dimension.
fn reserved_in_root(sketch: Sketch, snapped: Snapped) -> List<List<Limit>> {
  unasked = Sketch { ..sketch, requests: [] }.snap()
  Dimension.all.map(dimension => reserved(sketch, snapped, unasked, group_of(sketch, 0, dimension)))
}

// There's a list of limits for each dimension.
fn can_be_met(sketch: Sketch, snapped: Snapped, request: Request, limits: [List<Limit>]) -> Bool {
  largest = 2 * members(sketch, request)[0].size() / pixel + sketch.parts.size
  groups = groups_of(sketch)
  any size in 0..=largest {
    groups.all(group => {
      dimension = group.dimension
      wanted = request.along(dimension).map(part => exactly(sketch.exact(part, dimension), size))
      wanted.is_empty() or has_room(sketch, snapped, group, limits[Int(dimension)] + wanted)
    })
  }
}

fn expect_no_room_for_listed_requests(sketch: Sketch) {
  (snapped, is_left_alone) = (sketch.snap(), left_alone(sketch))
  var limits = reserved_in_root(sketch, snapped)
  for at, request in sketch.requests {
    if snapped.unmet_requests.has(RequestId(at)) { continue }
    for (dimension, side) in sides(sketch, request) {
      got = sketch.arrangement(snapped, dimension)
      limits[Int(dimension)].push(exactly(side, size_in(got, side)))
    }
  }

  for id in snapped.unmet_requests {
    expect is_left_alone[Int(id)]
      or not can_be_met(sketch, snapped, sketch.requests[Int(id)], limits)
  }
}

test "a request is listed only if there's no room beside the strokes and the other requests" (
  seed: u64,
) {
  var rng = random.new(seed)
  var sketch = stroked_sketch(edit rng)
  for _ in 0..1 + rng.below(6) { sketch.add_random_request(edit rng) }
  expect_no_room_for_listed_requests(sketch)
}

test "in full rows, a request is listed only if there's no room beside the others" (seed: u64) {
  var rng = random.new(seed)
  expect_no_room_for_listed_requests(random_rows(edit rng))
}

test "in chains, a request is listed only if it's left alone or there's no room" (seed: u64) {
  var rng = random.new(seed)
  expect_no_room_for_listed_requests(random_ladder(edit rng))
}

test "among squares, a request is listed only if there's no room beside the others" (seed: u64) {
  var rng = random.new(seed)
  var stroked = stroked_sketch(edit rng), rows = random_rows(edit rng)
  for _ in 0..rng.below(6) { stroked.add_random_request(edit rng) }
  for _ in 0..1 + rng.below(4) {
    stroked.add_random_square(edit rng)
    rows.add_random_square(edit rng)
  }

  for sketch in [stroked, rows] { expect_no_room_for_listed_requests(sketch) }
}

test "later requests never take the first one's room" (seed: u64) {
  var rng = random.new(seed)
  sketch = random_rows(edit rng)
  snapped = sketch.snap()
  first = sketch.requests[0]
  if first.parts.is_empty() { return }
  expect snapped.unmet_requests.has(RequestId(0))
    == not can_be_met(sketch, snapped, first, reserved_in_root(sketch, snapped))
}

// Whether the last of these requests is met, when they're the only ones.
fn meets_last(sketch: Sketch, take requests: List<Request>) -> Bool {
  last = RequestId(requests.size - 1)
  not Sketch { ..sketch, requests }.snap().unmet_requests.has(last)
}

test "requests that can't be met don't cost a later one its room" (seed: u64) {
  var rng = random.new(seed)
  for _ in 0..10 {
    sketch = random_rows(edit rng)
    first = sketch.requests[0]
    hopeless = sketch.requests.filter(request => not meets_last(sketch, [first, request]))
    for last in sketch.requests {
      if hopeless.has(last) { continue }
      expect meets_last(sketch, [first] + hopeless + [last])
    }
  }
}
