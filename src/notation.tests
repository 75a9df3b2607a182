import ./model

fn climate() -> Array { Array.parse("time=100,lat=20,lon=30") }

test "a layout gives the order and the chunks, and a bare axis is whole" {
  expect climate().parse_layout("lat=4, lon=7, time")
    == Layout { array: [100, 20, 30], order: [1, 2, 0], chunk: [100, 4, 7] }
  expect climate().parse_layout("time=1000,lat,lon").chunk == [100, 20, 30]
}

test "a layout reads back as it's written" (_seed: u32) {
  shape = model.any_array()
  array = Array { names: List.filled_by(shape.size, axis => "a{axis}"), shape }
  layout = model.any_layout(shape)
  expect array.parse_layout(array.layout_text(layout)) == layout
  expect Array.parse(array.shape_text(shape)) == array
}

test "mistakes" {
  expect Array.parse(each("", "x=1,", "=3")) fails :no_name
  expect Array.parse("x=1,y") fails :no_length("y")
  expect Array.parse(each("x=0", "x=-1", "x=", "x=1.5", "x=72057594037927937")) fails :bad_length(
    "x"
  )
  expect Array.parse("x=1,x=2") fails :repeated("x")
  expect climate().parse_layout("time,lat,lon,z") fails :unknown("z")
  expect climate().parse_layout("time,lon") fails :left_out("lat")
}

test "an array's size can't overflow" {
  expect climate().bytes(4) == 240_000
  expect Array.parse("x=268435456,y=268435456").bytes(1) == 1 << 56
  expect Array.parse("x=268435456,y=268435456").bytes(2) is none
  expect Array.parse("x=4294967296,y=4294967296").bytes(1) is none
}
