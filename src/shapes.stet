// Shapes and boxes in an array's own coordinates. Every list here has one item for each axis, in
// the order in which the user named the axes, whatever order a file stores them in.
part proofs/shapes

pub type Extent = Size where it >= 1
pub type Shape = List<Extent>

// A box of values.
pub data Region { start: List<Size>, shape: Shape } where start.size == shape.size

// The coordinates of one value, for claims.
pub spec data Point { at: List<Int> }

pub spec fn Region.holds(self, point: Point) -> Bool {
  point.at.size == @shape.size and every axis in 0..@shape.size {
    @start[axis] <= point.at[axis] < @start[axis] + @shape[axis]
  }
}

pub spec fn Region.is_inside(self, outer: Region) -> Bool {
  @shape.size == outer.shape.size and every axis in 0..@shape.size {
    outer.start[axis] <= @start[axis]
      and @start[axis] + @shape[axis] <= outer.start[axis] + outer.shape[axis]
  }
}

// Whether it's what is left of `outer` after cuts across one axis.
pub spec fn Region.is_cut_from(self, outer: Region, axis: Int) -> Bool {
  @is_inside(outer) and 0 <= axis < @shape.size and every i in 0..@shape.size {
    i == axis or (@start[i] == outer.start[i] and @shape[i] == outer.shape[i])
  }
}

// The region's nearest corner and its farthest one.
pub spec fn Region.first(self) -> Point { Point { at: @start } }

pub spec fn Region.last(self) -> Point {
  Point { at: range_list(0, @shape.size).map(axis => @start[axis] + @shape[axis] - 1) }
}

// Whether each of the region's values is in exactly one of the parts, and no other value is in any.
pub spec fn Region.is_covered_by(self, parts: [Region]) -> Bool {
  every point: Point { parts.count(part => part.holds(point)) == Int(@holds(point)) }
}

// The number of values in all of these.
pub spec fn total_volume(parts: [Region]) -> Int { parts.sum(part => product(part.shape)) }

// What `volume` works out, for claims.
pub spec fn product(shape: [Extent]) -> Int {
  claim result >= 1

  if shape.size == 0 { 1 } else { product(shape[..shape.size - 1]) * shape[shape.size - 1] }
}

// The number of values in a box of this shape.
pub fn volume(shape: [Extent]) -> Extent {
  claim result == product(shape)

  var values: Extent = 1
  for extent in shape { values *= extent }
  values
}

// The number of values in a slice across one axis.
pub spec fn section(shape: [Extent], axis: Int) -> Int {
  claim result >= 1

  last = shape.size - 1
  if last < 0 { return 1 }
  if axis == last { product(shape[..last]) } else { section(shape[..last], axis) * shape[last] }
}

pub proof fn volume_by_section(shape: [Extent], axis: Int) {
  require 0 <= axis < shape.size
  claim product(shape) == section(shape, axis) * shape[axis]

  if axis < shape.size - 1 { volume_by_section(shape[..shape.size - 1], axis) }
}

pub proof fn same_section(a: [Extent], b: [Extent], axis: Int) {
  require 0 <= axis < a.size, a.size == b.size
  require every i in 0..a.size { i == axis or a[i] == b[i] }
  claim section(a, axis) == section(b, axis)

  last = a.size - 1
  if axis < last { same_section(a[..last], b[..last], axis) }
}

pub proof fn wider_is_larger(a: [Extent], b: [Extent]) {
  require a.size == b.size, every i in 0..a.size { a[i] <= b[i] }
  claim product(a) <= product(b)

  if a.size > 0 { wider_is_larger(a[..a.size - 1], b[..b.size - 1]) }
}

// The longest that a box can be on one axis, and have at most `limit` values.
pub fn longest_within(shape: [Extent], axis: Size, limit: Extent) -> Size {
  claim result == limit / section(shape, axis)

  extent = shape[axis]
  proof volume_by_section(shape, axis)
  limit / (volume(shape) / extent)
}

// The least common multiple, or the axis's length if that's less.
pub fn common_multiple(a: Extent, b: Extent, length: Extent) -> Extent {
  factor = a / a.gcd(b)
  if factor > length / b { length } else { factor * b }
}

// Whether one box is no longer than another on any axis.
pub fn fits_in(shape: [Extent], outer: [Extent]) -> Bool {
  shape.size == outer.size and every axis in 0..shape.size { shape[axis] <= outer[axis] }
}

// A box of one value.
pub fn single(rank: Size) -> Shape {
  claim product(result) == 1

  List.filled(rank, 1)
}

pub fn Region.whole(shape: [Extent]) -> Region {
  Region { start: List.filled(shape.size, 0), shape: copy shape }
}

pub fn Region.end(self, axis: Size) -> Size { @start[axis] + @shape[axis] }

pub fn Region.set_range(edit self, axis: Size, start: Size, end: Size) {
  @start[axis] = start
  @shape[axis] = end - start
}

// The values that two regions share, if there are any.
pub fn Region.overlap(self, other: Region) -> Region? {
  require other.shape.size == @shape.size
  claim every point: Point {
    (result is some(common) and common.holds(point)) == (@holds(point) and other.holds(point))
  }

  var common = copy self
  for axis in 0..@shape.size {
    start = max(@start[axis], other.start[axis])
    end = min(@end(axis), other.end(axis))
    if start >= end { return none }
    common.set_range(axis, start, end)
  }

  common
}

// Whether the list has each of an array's axes once.
pub fn is_order(order: [Size], rank: Size) -> Bool {
  order.size == rank
    and (order.all(axis => axis < rank))
    and (every axis in 0..rank { order.has(axis) })
    and every i in 0..rank {
      every j in 0..i { order[i] != order[j] }
    }
}

// The regions that a walk has visited, in order. Only claims can read it, so it costs nothing.
pub type Visited = ProofOnly<List<Region>>

// Every walk visits through this, so that it lists just what its caller was given.
pub inline fn visit_one<E>(region: Region, visit: fn(Region) fails E) -> Visited {
  claim if succeeds { result == [region] }

  visit(region)
  proof_only([region])
}

// Cuts the array into blocks, and visits each one. `order` lists the axes from the slowest to the
// fastest. `length_at` takes an axis and a position on it, and gives the length of the blocks that
// start there, unless the array ends first. For even blocks, `Region.parts` is simpler.
pub fn each_block<E>(
  array: [Extent],
  order: [Size],
  length_at: fn(Size, Size) -> Extent,
  visit: fn(Region) fails E,
) -> Visited {
  require is_order(order, array.size)
  claim if succeeds { Region.whole(array).is_covered_by(result) }
  claim if succeeds {
    every each in result {
      each.shape.size == array.size
        and every axis in 0..array.size { each.shape[axis] <= length_at(axis, each.start[axis]) }
    }
  }

  first: Shape = List.filled_by(array.size, axis => min(length_at(axis, 0), array[axis]))
  var region = Region.whole(first), visited: Visited = proof_only([])
  loop {
    invariant every point: Point {
      visited.count(each => each.holds(point))
        == Int(is_in_array(point, array) and side(point, region, order) < 0)
    }

    one = visit_one(region, visit)
    visited = proof_only(visited + one)
    proof side_of_block(region, array, order)
    if not advance(edit region, array, order, length_at) { return visited }
  }
}

// Moves to the next block as an odometer would, and returns false after the last one.
fn advance(
  edit region: Region,
  array: [Extent],
  order: [Size],
  length_at: fn(Size, Size) -> Extent,
) -> Bool {
  proved require is_order(order, array.size), is_block(region, array)
  proved require every axis in 0..array.size {
    region.shape[axis] <= length_at(axis, region.start[axis])
  }

  claim is_block(region, array)
  claim every axis in 0..array.size { region.shape[axis] <= length_at(axis, region.start[axis]) }
  claim every point: Point {
    if is_in_array(point, array) {
      (side(point, old region, order) <= 0) == (not result or side(point, region, order) < 0)
    }
  }

  for place, axis in reverse order {
    invariant has_wrapped(old region, region, array, order, place)

    start = region.end(axis) % array[axis]
    region.set_range(axis, start, min(start + length_at(axis, start), array[axis]))
    if start > 0 {
      prove every point: Point {
        if is_in_array(point, array) {
          (side(point, old region, order) <= 0) == (side(point, region, order) < 0)
        }
      } by {
        side_after_step(point, old region, region, array, order, place, order.size)
      }

      return true
    }
  }

  false
}

// Cuts a region into parts of this shape, which are smaller at its far edges.
pub fn Region.parts(self, shape: [Extent]) -> List<Region> {
  claim @is_covered_by(result), total_volume(result) == product(@shape)

  @cut(List<Size>.filled_by(shape.size, axis => axis), shape, :from_its_start)
}

// Cuts a region wherever a coordinate is a multiple of the cell's extent, except along the axes on
// which it's no longer than a cell. `order` lists the axes from the slowest to the fastest.
pub fn Region.cells(self, cell: [Extent], order: [Size]) -> List<Region> {
  claim @is_covered_by(result), total_volume(result) == product(@shape)

  @cut(order, cell, :from_the_origin)
}

// Where the lengths between a region's cuts are measured from.
type Grid = from_its_start | from_the_origin

fn Region.cut(self, order: [Size], shape: [Extent], grid: Grid) -> List<Region> {
  claim @is_covered_by(result), total_volume(result) == product(@shape)

  var parts: List<Region> = [self]
  for axis in order {
    if @shape[axis] <= shape[axis] { continue }

    var finer = List<Region>()
    for done, part in parts {
      invariant total_volume(finer) == total_volume(parts[..done])
      invariant every point: Point {
        finer.count(each => each.holds(point)) == parts[..done].count(each => each.holds(point))
      }

      finer.append(part.slices(axis, start => {
        if grid is :from_its_start {
          start + shape[axis]
        } else {
          (start + 1).round_up(shape[axis])
        }
      }))
    }

    parts = finer
  }

  parts
}

// Cuts a region along one axis. `next_cut` takes the position where a slice starts.
pub fn Region.slices(self, axis: Size, next_cut: fn(Size) -> Int) -> List<Region> {
  claim @is_covered_by(result), total_volume(result) == product(@shape)

  var slices = List<Region>(), rest = copy self
  loop {
    invariant @is_covered_by(slices + [rest])
    invariant total_volume(slices) + product(rest.shape) == product(@shape)

    cut = next_cut(rest.start[axis])
    if cut >= rest.end(axis) { break }
    spec whole = rest
    slices.push(rest.split_off_front(axis, cut))
    proof split_loses_nothing(whole, slices[slices.size - 1], rest, axis)
  }

  slices.push(rest)
  slices
}

// Returns the part that's before the cut, and keeps the rest.
pub fn Region.split_off_front(edit self, axis: Size, cut: Size) -> Region {
  claim (old self).is_split_into(result, self, axis)

  var front = copy self
  front.set_range(axis, @start[axis], cut)
  @set_range(axis, cut, @end(axis))
  front
}

// Whether one cut across this axis makes these two of the region.
pub spec fn Region.is_split_into(self, front: Region, back: Region, axis: Int) -> Bool {
  0 <= axis < @shape.size
    and front.shape.size == @shape.size
    and back.shape.size == @shape.size
    and front.start == @start
    and back.start[axis] == @start[axis] + front.shape[axis]
    and front.shape[axis] + back.shape[axis] == @shape[axis]
    and every i in 0..@shape.size {
      i == axis
        or (back.start[i] == @start[i]
          and front.shape[i] == @shape[i]
          and back.shape[i] == @shape[i])
    }
}
