// A piece of land as the view draws it, which is a row of upright columns that change with time.
import ./animation { Motion }
import ./camera
import ./geometry

// `top` is the y of the skyline, and `foot` that of the waterline. The shade is 1 at its darkest.
pub data Column { x: F64, top: F64, foot: F64, shade: F64 }

// They run from left to right. One motion holds them all, so that they share their keyframes.
pub type Columns { count: Int, motion: Motion }

// One headland sliding past another makes a column jump, which no number of keyframes would smooth.
const finest_step = 20

const shade_slack = 0.005

// There's a keyframe wherever `ends` has one, and more where a column bends.
pub fn Columns.new(ends: Motion, count: Int, columns_at: fn(Int) -> List<Column>) -> Columns {
  Columns { count, motion: ends.detailed(finest_step, tick => pack(columns_at(tick))) }
}

// The y of the skyline on a bearing. It's as drawn, and so is straight between columns and between
// keyframes. Beyond either end, it's the y of that end.
pub fn Columns.top(self, tick: Int, bearing: F64) -> F64 {
  values = @motion.at(tick)
  (first, last) = (unpack(values, 0), unpack(values, @count - 1))
  middle = (first.x + last.x) / 2.0 / camera.pixels_per_degree
  x = (middle + geometry.turn(middle, bearing)) * camera.pixels_per_degree
  if x <= first.x { return first.top }
  for index in 1..@count {
    right = unpack(values, index)
    if x <= right.x {
      left = unpack(values, index - 1)
      share = (x - left.x) / (right.x - left.x)
      return left.top + share * (right.top - left.top)
    }
  }

  last.top
}

// A polygon's corners, which go along the skyline and then back along the waterline.
pub fn Columns.outline(self) -> Motion {
  @motion.map(values => {
    columns = List.filled_by(@count, index => unpack(values, index))
    var corners = List<F64>()
    for column in columns { corners.extend([column.x, column.top]) }
    for column in reverse columns { corners.extend([column.x, column.foot]) }
    corners
  })
}

// Each column's shade, with just the keyframes that it needs.
pub fn Columns.shades(self) -> List<Motion> {
  List.filled_by(
    @count,
    index => @motion.one_value(shade_slack, values => unpack(values, index).shade),
  )
}

// A motion holds only numbers. Nothing but `pack` and `unpack` knows their order.
const values_per_column = 4

fn pack(columns: [Column]) -> List<F64> {
  var values = List<F64>()
  values.reserve(values_per_column * columns.size)
  for column in columns {
    values.extend([column.x, column.top, column.foot, column.shade])
  }

  values
}

fn unpack(values: [F64], index: Int) -> Column {
  [x, top, foot, shade, ..] =
    values[values_per_column * index..] else panic("the column was packed")
  Column { x, top, foot, shade }
}
