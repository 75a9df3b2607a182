// The names of a series' files. A run of # in the pattern stands for each file's number.
import system { Setting }

pub const max_number = 1_000_000_000_000

pub type Number = Int where 0 <= it <= max_number
pub data Numbering { first: Number, step: Number } where step >= 1

pub type Pattern {
  pub readonly whole: Setting,  // as the user wrote it, to name the series in a message
  before: Setting,
  width: Size,
  after: Setting,
  numbering: Numbering,
}

// Returns none unless the path has exactly one run of #.
pub fn Pattern.parse(path: Setting, numbering: Numbering) -> Pattern? {
  parts = path.split_settings("#")
  width = parts.size - 1
  if width < 1 or parts[1..width].any(part => not part.is_empty()) { return none }
  Pattern { whole: path, before: parts[0], width, after: parts[width], numbering }
}

// A path that had the number as data wouldn't follow a link out of its folder, as INPUT does. So
// it's spelled with these, and nothing but digits can be added to what the user wrote.
const digits: [Literal; 10] = ["0", "1", "2", "3", "4", "5", "6", "7", "8", "9"]

// `file` is a place in the series, counting from 0.
pub fn Pattern.path(self, file: Size) -> Path {
  number = @numbering.first + file * @numbering.step
  var front = @before
  for digit in number.zero_pad(@width).bytes { front = "{front}{digits[digit - '0']}" }
  name: Setting = "{front}{@after}"
  "{name}"
}
