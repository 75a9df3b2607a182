// How a file stores an array. The file is a series of chunks with no header and no padding, so a
// chunk at an edge is smaller than the others. One order of the axes, from the slowest to the
// fastest, applies both to the chunks and to the values inside each. Offsets here count values.
part proofs/positions, proofs/runs, proofs/steps

import ./shapes {
  Extent, Point, Region, Shape, Visited, fits_in, is_order, longest_within, product, product_on,
  total_volume, visit_one, volume,
}

pub data Layout { array: Shape, order: List<Size>, chunk: Shape }
  where is_order(order, array.size), fits_in(chunk, array)

// The format: one value comes before another if its chunk does, or if they're in the same chunk and
// its coordinates do.
pub spec fn Layout.precedes(self, a: Point, b: Point) -> Bool {
  by_chunk = @difference(a, b, true, @order.size)
  by_chunk < 0 or (by_chunk == 0 and @difference(a, b, false, @order.size) < 0)
}

// Compares two points or their chunks on the slowest `count` axes. The first that differs decides.
spec fn Layout.difference(self, a: Point, b: Point, of_chunks: Bool, count: Int) -> Int {
  if not (0 < count <= @order.size and a.at.size == @order.size == b.at.size) { return 0 }
  slower = @difference(a, b, of_chunks, count - 1)
  axis = @order[count - 1]
  if slower != 0 { return slower }
  if of_chunks {
    a.at[axis] / @chunk[axis] - b.at[axis] / @chunk[axis]
  } else {
    a.at[axis] - b.at[axis]
  }
}

pub spec fn Layout.whole(self) -> Region { Region { start: @array.map(_ => 0), shape: @array } }

// A value's `position` is the number of a region's values that precede it in the format. Positions
// go from 0 up to the region's volume in that order, and no two values share one.
pub proof fn positions_follow_the_format(layout: Layout, region: Region, a: Point, b: Point) {
  require region.shape.size == layout.array.size, region.holds(a), region.holds(b)
  claim 0 <= layout.position(region, a) < product(region.shape)
  claim (layout.position(region, a) < layout.position(region, b)) == layout.precedes(a, b)
  claim (layout.position(region, a) == layout.position(region, b)) == (a == b)

  rank = layout.order.size
  shapes.product_in_any_order(region.shape, layout.order)
  tally_is_bounded(layout, region, a, rank)
  tally_is_bounded(layout, region, b, rank)
  tallies_compare(layout, region, a, b, rank)
  tallies_compare(layout, region, b, a, rank)
  differences_are_opposite(layout, a, b, rank)
}

// The real length, along one axis, of the chunks that hold this coordinate.
fn Layout.chunk_extent(self, axis: Size, at: Size) -> Extent {
  min(@chunk[axis], @array[axis] - at / @chunk[axis] * @chunk[axis])
}

// Returns the position in the file of the value whose coordinates `point` gives for each axis.
inline fn Layout.offset_of(self, point: fn(Size) -> Size) -> Size {
  claim every value: Point {
    if value.at.size == @array.size
        and (every axis in 0..@array.size { value.at[axis] == point(axis) }) {
      result == @position(@whole(), value)
    }
  }

  var before_chunk = 0, in_chunk = 0, chunk_section = 1
  for done, axis in @order {
    invariant every value: Point {
      if value.at.size == @array.size and (every i in 0..@array.size { value.at[i] == point(i) }) {
        @tally(@whole(), value, done) == Tally { before_chunk, in_chunk, chunk_section }
      }
    }

    at = point(axis)
    extent = @chunk_extent(axis, at)
    before_chunk = before_chunk * @array[axis] + (at - at % @chunk[axis]) * chunk_section
    in_chunk = in_chunk * extent + at % @chunk[axis]
    chunk_section *= extent
  }

  before_chunk + in_chunk
}

// The position in the file of the region's first value.
pub fn Layout.offset(self, region: Region) -> Size {
  claim if region.shape.size == @array.size { result == @position(@whole(), region.first()) }

  @offset_of(axis => region.start[axis])
}

// The coordinates along one axis that a region shares with the chunks at this coordinate.
fn Layout.chunk_range(self, region: Region, axis: Size, at: Size) -> (Size, Size) {
  start = at - at % @chunk[axis]
  (max(start, region.start[axis]), min(start + @chunk[axis], region.end(axis)))
}

// How many of a region's values the file has before the first value of `part`, which is inside it.
pub fn Layout.offset_within(self, region: Region, part: Region) -> Size {
  require region.shape.size == @array.size, part.shape.size == @array.size
  claim result == @position(region, part.first())

  var before_chunk = 0, in_chunk = 0, chunk_section = 1
  for done, axis in @order {
    invariant @tally(region, part.first(), done) == Tally { before_chunk, in_chunk, chunk_section }

    at = part.start[axis]
    (start, end) = @chunk_range(region, axis, at)
    before_chunk = before_chunk * region.shape[axis] + (start - region.start[axis]) * chunk_section
    in_chunk = in_chunk * (end - start) + at - start
    chunk_section *= end - start
  }

  before_chunk + in_chunk
}

// Whether the region's values are side by side in the file. Offsets rise along every axis, so the
// others all lie between its first corner and its last.
fn Layout.is_run(self, region: Region) -> Bool {
  claim if region.is_inside(@whole()) { result == @spans_its_volume(region) }

  @offset_of(axis => region.end(axis) - 1) - @offset(region) + 1 == volume(region.shape)
}

// Whether `outer` has all of the part's values side by side, from this position on.
pub spec fn Layout.is_unbroken_at(self, outer: Region, part: Region, at: Int) -> Bool {
  every point: Point {
    if part.holds(point) { @position(outer, point) == at + @position(part, point) }
  }
}

// Whether each of these has at most `limit` values, which are side by side in the file.
pub spec fn Layout.are_runs(self, runs: [Region], limit: Int) -> Bool {
  every run in runs {
    product(run.shape) <= limit and @is_unbroken_at(@whole(), run, @position(@whole(), run.first()))
  }
}

// Whether laying these end to end puts each of their values at its position in the region.
pub spec fn Layout.are_in_order(self, region: Region, runs: [Region]) -> Bool {
  every i, run in runs { @is_unbroken_at(region, run, total_volume(runs[..i])) }
}

// Cuts a region into runs, and visits them in the file's order. A run is a box of at most `limit`
// values that are side by side in the file, so that one request can read or write it.
pub fn Layout.each_run<E>(self, region: Region, limit: Extent, visit: fn(Region) fails E) -> Visited
    fails E {
  claim if succeeds {
    region.is_covered_by(result) and total_volume(result) == product(region.shape)
  }

  claim if succeeds and region.is_inside(@whole()) { @are_runs(result, limit) }
  claim if succeeds and region.is_inside(@whole()) { @are_in_order(region, result) }

  if volume(region.shape) <= limit and @is_run(region) {
    proof {
      if region.is_inside(@whole()) { run_is_unbroken(self, region) }
    }

    return visit_one(region, visit)
  }

  (axis, unit) = @slowest_step(region)
  end = region.end(axis)
  var part = copy region, visited: Visited = proof_only([])
  loop {
    invariant part.is_cut_from(region, axis) and part.start[axis] + part.shape[axis] == end
    invariant region.is_covered_by(visited + [part])
    invariant total_volume(visited) + product(part.shape) == product(region.shape)
    invariant if region.is_inside(@whole()) {
      @are_runs(visited, limit)
        and @are_in_order(region, visited)
        and @is_unbroken_at(region, part, total_volume(visited))
    }

    spec rest = part
    spec earlier = visited
    @shorten(edit part, axis, unit, limit)
    runs = @each_run(part, limit, visit)
    visited = proof_only(visited + runs)
    if part.end(axis) == end {
      prove part == rest
      proof {
        if region.is_inside(@whole()) { refine_last(self, region, earlier, part, runs) }
      }

      return visited
    }

    spec front = part
    part.set_range(axis, part.end(axis), end)
    proof shapes.split_loses_nothing(rest, front, part, axis)
    proof {
      if region.is_inside(@whole()) {
        front_comes_first(self, region, rest, front, part, axis, unit)
        split_keeps_order(self, rest, front, part, axis)
        refine_last(self, region, earlier, front, runs)
      }
    }
  }
}

// Keeps as much of the region as fits the limit if that's a run, or else its whole units if they
// are, or else one unit, which has to be cut again along another axis.
fn Layout.shorten(self, edit region: Region, axis: Size, unit: Extent, limit: Extent) {
  claim region.is_cut_from(old region, axis) and region.start[axis] == (old region).start[axis]
  claim if (old region).is_inside(@whole()) {
    @spans_its_volume(region)
      or region.end(axis) % unit == 0
      or region.end(axis) == (old region).end(axis)
  }

  start = region.start[axis]
  end = region.end(axis)
  furthest = min(start + longest_within(region.shape, axis, limit), end)
  one_unit = min((start / unit + 1) * unit, end)
  prove start < one_unit and (one_unit % unit == 0 or one_unit == end)
  for tried, stop in [furthest, furthest / unit * unit, one_unit] {
    invariant tried < 3 or start + region.shape[axis] == one_unit

    if stop <= start { continue }
    region.set_range(axis, start, stop)
    if @is_run(region) { return }
  }
}

// Returns the axis along which the region's offsets change most slowly, and the length of a step
// along it. That's a chunk, or one value if the region is inside a single chunk.
fn Layout.slowest_step(self, region: Region) -> (Size, Extent) {
  claim @is_slowest_step(region, result.0, result.1)

  if @axis_across_chunks(region) is some(axis) { return (axis, @chunk[axis]) }

  for axis in @order {
    if region.shape[axis] > 1 { return (axis, 1) }
  }

  panic("a single value is always a run")
}

// The slowest axis along which the region reaches into several chunks, if there is one.
pub fn Layout.axis_across_chunks(self, region: Region) -> Size? {
  claim match result {
    some(axis) => @is_slowest_step(region, axis, @chunk[axis])
    none => every axis in @order { @is_in_one_chunk(region, axis) }
  }

  for axis in @order {
    unit = @chunk[axis]
    if region.start[axis] / unit != (region.end(axis) - 1) / unit { return axis }
  }

  none
}

// Along each axis, a patch either lies inside one chunk or is made of full chunks, so its offsets
// change by the fixed steps that `steps` gives.
pub spec fn Layout.is_patch(self, region: Region) -> Bool {
  every axis in 0..@chunk.size { @is_even_along(region, axis) }
}

// Cuts a region into patches, and visits each.
pub fn Layout.each_patch(self, region: Region, visit: fn(Region)) -> Visited {
  claim region.is_covered_by(result)
  claim every patch in result { @is_patch(patch) and patch.is_inside(region) }

  for axis, unit in @chunk {
    invariant every done in 0..axis { @is_even_along(region, done) }

    start = region.start[axis]
    end = region.end(axis)
    cut = if start % unit > 0 { start.round_up(unit) } else { end / unit * unit }
    if start < cut < end {
      var part = copy region
      part.set_range(axis, start, cut)
      first = @each_patch(part, visit)
      part.set_range(axis, cut, end)
      second = @each_patch(part, visit)
      return proof_only(first + second)
    }
  }

  visit_one(region, visit)
}

// How far the offset moves along one axis, from one value or one chunk to the next.
pub data Step { value: Size, chunk: Size }

// How far these steps go along one axis, from a patch's first value to another.
pub spec fn Layout.distance(self, steps: [Step], patch: Region, point: Point, axis: Int) -> Int {
  if not (0 <= axis < min(min(steps.size, @chunk.size), min(patch.shape.size, point.at.size))) {
    return 0
  }

  along = point.at[axis] - patch.start[axis]
  along % @chunk[axis] * steps[axis].value + along / @chunk[axis] * steps[axis].chunk
}

// The steps of `offset_within` along each axis of a patch that's inside the region.
pub fn Layout.steps(self, region: Region, patch: Region) -> List<Step> {
  claim if region.shape.size == @array.size and patch.is_inside(region) and @is_patch(patch) {
    every point: Point {
      if patch.holds(point) {
        @position(region, point)
          == @position(region, patch.first())
            + @order.sum(axis => @distance(result, patch, point, axis))
      }
    }
  }

  extents: Shape = List.filled_by(@order.size, axis => {
    (start, end) = @chunk_range(region, axis, patch.start[axis])
    end - start
  })

  var steps = List.filled(@order.size, Step { value: 0, chunk: 0 })
  var in_chunk = volume(extents), in_region = volume(region.shape), chunk_section = 1
  spec has_rank = region.shape.size == @array.size
  proof shapes.product_in_any_order(extents, @order)
  proof {
    if has_rank { shapes.product_in_any_order(region.shape, @order) }
  }

  for done, axis in @order {
    invariant steps.size == @order.size and chunk_section == product_on(extents, @order[..done])
    invariant if has_rank {
      in_region == product_on(region.shape, @order[done..])
        and every place in 0..done { @is_step(steps[@order[place]], region, extents, place) }
    }

    proof shapes.product_on_front(extents, @order[done..])
    proof shapes.product_on_front(region.shape, @order[done..])
    in_chunk /= extents[axis]
    in_region /= region.shape[axis]
    chunk_section *= extents[axis]
    steps[axis] = Step { value: in_chunk, chunk: chunk_section * in_region }
    prove in_chunk == product_on(extents, @order[done + 1..])
  }

  prove if has_rank and patch.is_inside(region) and @is_patch(patch) {
    every point: Point {
      if patch.holds(point) {
        @position(region, point)
          == @position(region, patch.first())
            + @order.sum(axis => @distance(steps, patch, point, axis))
      }
    }
  } by {
    prove every point: Point {
      if patch.holds(point) {
        @position(region, point)
          == @position(region, patch.first())
            + @order.sum(axis => @distance(steps, patch, point, axis))
      }
    } by {
      steps_add_up(self, region, patch, extents, steps, point, @order.size)
    }
  }

  steps
}

// The axes in the order in which the file varies them, from the slowest. That isn't always `order`:
// an axis on which chunks are one value thick varies more slowly than those inside a chunk.
pub fn Layout.stored_order(self) -> List<Size> { @order.sorted_by(axis => @chunk[axis] > 1) }

// Chunks that are slices of a plain unchunked file don't change its bytes, so this drops them.
pub fn Layout.simplest(self) -> Layout {
  claim result.array == @array and result.order == @order
  claim every a: Point {
    every b: Point {
      if @whole().holds(a) and @whole().holds(b) { result.precedes(a, b) == @precedes(a, b) }
    }
  }

  thick = @order.find_where(axis => @chunk[axis] > 1) else @order.size - 1
  is_plain = @order[thick + 1..].all(axis => @chunk[axis] == @array[axis])
  simplest = Layout { ..self, chunk: if is_plain { @array } else { @chunk } }
  prove every a: Point {
    every b: Point {
      if @whole().holds(a) and @whole().holds(b) { simplest.precedes(a, b) == @precedes(a, b) }
    }
  } by {
    if is_plain and @whole().holds(a) and @whole().holds(b) {
      slices_change_nothing(self, simplest, thick, a, b, @order.size)
    }
  }

  simplest
}
