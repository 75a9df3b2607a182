// How the command line and the preview write arrays and layouts.
//
// An array is its axes with their lengths, as in `time=8760,lat=720,lon=1440`. A layout is the same
// axes from the slowest to the fastest, each with the length of a chunk, as in
// `lat=10,lon=10,time`. An axis that has no length there is whole. A split is one axis with the
// lengths of its files, as in `time=31+28+31`.
import ./layouts { Layout }
import ./series { Split }
import ./shapes { Extent, Shape }

pub type Array { pub readonly names: List<Text>, pub readonly shape: Shape }

pub type Mistake =
  | no_name
  | no_length(Text)
  | bad_length(Text)
  | repeated(Text)
  | unknown(Text)
  | left_out(Text)
  | too_many_files

pub Mistake is Shown {
  fn text(self) -> LogLine {
    match self {
      :no_name => "an axis has no name"
      :no_length(name) => "the axis {name} needs a length, as in time=100"
      :bad_length(name) => "the length of {name} has to be a whole number from 1 to 2^56"
      :repeated(name) => "the axis {name} is listed twice"
      :unknown(name) => "--shape has no axis {name}"
      :left_out(name) => "the axis {name} is missing"
      :too_many_files => "a series can't have more than 1,000,000 files"
    }
  }
}

data Axis { name: Text, length: Extent? }

fn parse_axes(text: Str) -> List<Axis> {
  var axes = List<Axis>()
  for item in text.split(',') {
    (before, after) = item.cut('=')
    name = before.trim()
    if name.is_empty() { fail Mistake.no_name }
    if axes.any(axis => axis.name == name) { fail Mistake.repeated(name) }
    axes.push(Axis {
      name,
      length: if after is some(digits) { parse_length(name, digits) } else { none },
    })
  }

  axes
}

fn parse_length(name: Str, digits: Str) -> Extent {
  number = digits.trim().parse_digits(10) else fail Mistake.bad_length(name)
  Extent.of(number) else fail Mistake.bad_length(name)
}

pub fn Array.parse(text: Str) -> Array {
  axes = parse_axes(text)
  Array {
    names: axes.map(axis => axis.name),
    shape: axes.map(axis => axis.length else fail Mistake.no_length(axis.name)),
  }
}

// The size of the array's file, or none if that's more than a Size can be.
pub fn Array.bytes(self, value_size: Extent) -> Size? {
  var bytes: Size = value_size
  for length in @shape { bytes = try Size.of(try bytes.checked_mul(length)) }
  bytes
}

pub fn Array.parse_layout(self, text: Str) -> Layout {
  var order = List<Size>(), chunk = copy @shape
  for axis in parse_axes(text) {
    index = @names.find(axis.name) else fail Mistake.unknown(axis.name)
    order.push(index)

    // Edge chunks aren't padded, so one that's longer than its axis is just the whole axis.
    if axis.length is some(length) { chunk[index] = min(length, @shape[index]) }
  }

  for index, name in @names {
    if not order.has(index) { fail Mistake.left_out(name) }
  }

  Layout { array: @shape, order, chunk }
}

pub fn Array.parse_split(self, text: Str) -> Split {
  (before, after) = text.cut('=')
  name = before.trim()
  if name.is_empty() { fail Mistake.no_name }
  axis = @names.find_where(each => each == name) else fail Mistake.unknown(name)
  sum = after else fail Mistake.no_length(name)
  var lengths = List<Extent>()
  for digits in sum.split('+') { lengths.push(parse_length(name, digits)) }
  Split.of(axis, @shape[axis], lengths) else fail Mistake.too_many_files
}

pub fn Array.shape_text(self, shape: [Extent]) -> Text {
  List.filled_by(shape.size, axis => "{@names[axis]}={shape[axis]}").join(",")
}

pub fn Array.layout_text(self, layout: Layout) -> Text {
  layout.order
    .map(axis => {
      name = @names[axis]
      if layout.chunk[axis] == @shape[axis] { "{name}" } else { "{name}={layout.chunk[axis]}" }
    })
    .join(",")
}
