// The lemmas behind the claims on regions.
part of shapes

pub proof fn split_loses_nothing(whole: Region, front: Region, back: Region, axis: Int) {
  require whole.is_split_into(front, back, axis)
  claim product(front.shape) + product(back.shape) == product(whole.shape)
  claim every point: Point {
    Int(front.holds(point)) + Int(back.holds(point)) == Int(whole.holds(point))
  }

  same_section(whole.shape, front.shape, axis)
  same_section(whole.shape, back.shape, axis)
  volume_by_section(whole.shape, axis)
  volume_by_section(front.shape, axis)
  volume_by_section(back.shape, axis)
}

spec fn is_in_array(point: Point, array: [Extent]) -> Bool {
  point.at.size == array.size and every axis in 0..array.size { 0 <= point.at[axis] < array[axis] }
}

// Whether the region is in the array.
spec fn is_block(region: Region, array: [Extent]) -> Bool {
  region.shape.size == array.size
    and every axis in 0..array.size { region.shape[axis] <= array[axis] - region.start[axis] }
}

// Where a point is in a walk of blocks, going by these axes: negative if it's in an earlier block
// than the region, positive if it's in a later one, and otherwise 0.
spec fn side(point: Point, region: Region, order: [Size]) -> Int {
  axis = order.last() else return 0
  slower = side(point, region, order[..order.size - 1])
  if slower != 0 or axis >= min(point.at.size, region.shape.size) { return slower }
  if point.at[axis] < region.start[axis] { return -1 }
  Int(point.at[axis] >= region.start[axis] + region.shape[axis])
}

// The axes from `place` on have gone from the array's far edge to 0, and the others haven't moved.
spec fn has_wrapped(was: Region, now: Region, array: [Extent], order: [Size], place: Int) -> Bool {
  is_order(order, array.size)
    and is_block(was, array)
    and is_block(now, array)
    and every i, axis in order {
      if i < place {
        now.start[axis] == was.start[axis] and now.shape[axis] == was.shape[axis]
      } else {
        now.start[axis] == 0 and was.start[axis] + was.shape[axis] == array[axis]
      }
    }
}

proof fn side_after_step(
  point: Point,
  was: Region,
  now: Region,
  array: [Extent],
  order: [Size],
  place: Int,
  count: Int,
) {
  require is_in_array(point, array), was.shape.size == array.size, now.shape.size == array.size
  require 0 <= place < order.size,
    0 <= count <= order.size,
    every axis in order { axis < array.size }
  require every i, axis in order {
    end = was.start[axis] + was.shape[axis]
    if i < place {
      now.start[axis] == was.start[axis] and now.shape[axis] == was.shape[axis]
    } else if i == place {
      now.start[axis] == end
    } else {
      now.start[axis] == 0 and end == array[axis]
    }
  }

  claim if count <= place {
    side(point, was, order[..count]) == side(point, now, order[..count])
  } else {
    (side(point, was, order[..count]) <= 0) == (side(point, now, order[..count]) < 0)
  }

  if count > 0 {
    side_after_step(point, was, now, array, order, place, count - 1)
  }
}

// What the side of a point says, for one that's in the array.
proof fn side_by_axes(point: Point, region: Region, order: [Size]) {
  require point.at.size == region.shape.size, every axis in order { axis < region.shape.size }
  claim (side(point, region, order) == 0) == every axis in order {
    region.start[axis] <= point.at[axis] < region.start[axis] + region.shape[axis]
  }

  claim side(point, region, order) >= 0 or any axis in order { point.at[axis] < region.start[axis] }
  claim side(point, region, order) <= 0
    or any axis in order { point.at[axis] >= region.start[axis] + region.shape[axis] }

  if order.size > 0 { side_by_axes(point, region, order[..order.size - 1]) }
}

proof fn side_of_block(region: Region, array: [Extent], order: [Size]) {
  require is_order(order, array.size), is_block(region, array)
  claim every point: Point {
    region.holds(point) == (is_in_array(point, array) and side(point, region, order) == 0)
  } by {
    if point.at.size == array.size { side_by_axes(point, region, order) }
  }
}

// The product of the extents on these axes.
pub spec fn product_on(shape: [Extent], axes: [Size]) -> Int {
  claim result >= 1

  axis = axes.last() else return 1
  product_on(shape, axes[..axes.size - 1]) * (shape.get(axis) else 1)
}

pub proof fn product_on_front(shape: [Extent], axes: [Size]) {
  require axes.size > 0
  claim product_on(shape, axes) == (shape.get(axes[0]) else 1) * product_on(shape, axes[1..])

  if axes.size > 1 { product_on_front(shape, axes[..axes.size - 1]) }
}

pub proof fn product_in_any_order(shape: [Extent], axes: [Size]) {
  require axes.all_distinct(axis => axis), every axis in axes { axis < shape.size }
  require every axis in 0..shape.size { axes.has(axis) or shape[axis] == 1 }
  claim product_on(shape, axes) == product(shape)
  decreases axes.size

  if axes.last() is some(axis) {
    others = axes[..axes.size - 1]
    flat = shape.with_item_at(axis, 1)
    product_in_any_order(flat, others)
    same_product_on(shape, flat, others)
    same_section(shape, flat, axis)
    volume_by_section(shape, axis)
    volume_by_section(flat, axis)
  }
}

proof fn same_product_on(a: [Extent], b: [Extent], axes: [Size]) {
  require every axis in axes { a.get(axis) == b.get(axis) }
  claim product_on(a, axes) == product_on(b, axes)
}

// Numbers a region's points from 0, going by its first `rank` axes.
pub spec fn nth_point(region: Region, n: Int, rank: Int) -> List<Int> {
  claim if 0 <= rank <= region.shape.size { result.size == rank }
  claim if n >= 0 and 0 <= rank <= region.shape.size {
    every axis in 0..rank {
      region.start[axis] <= result[axis] < region.start[axis] + region.shape[axis]
    }
  }

  if not (0 < rank <= region.shape.size) { return [] }
  length = region.shape[rank - 1]
  nth_point(region, n / length, rank - 1) + [region.start[rank - 1] + n % length]
}

pub proof fn nth_points_differ(region: Region, m: Int, n: Int, rank: Int) {
  require 0 <= rank <= region.shape.size, 0 <= m < n < product(region.shape[..rank])
  claim nth_point(region, m, rank) != nth_point(region, n, rank)
  decreases rank

  if rank > 0 {
    length = region.shape[rank - 1]
    if m / length < n / length { nth_points_differ(region, m / length, n / length, rank - 1) }
  }
}
