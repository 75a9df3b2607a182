// The lemmas behind the claims on regions.
part of shapes

pub proof fn split_loses_nothing(whole: Region, front: Region, back: Region, axis: Int) {
  require whole.is_split_into(front, back, axis)
  claim product(front.shape) + product(back.shape) == product(whole.shape)
  claim every point: Point {
    Int(front.holds(point)) + Int(back.holds(point)) == Int(whole.holds(point))
  }

  same_section(whole.shape, front.shape, axis)
  same_section(whole.shape, back.shape, axis)
  volume_by_section(whole.shape, axis)
  volume_by_section(front.shape, axis)
  volume_by_section(back.shape, axis)
}
