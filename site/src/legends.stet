// Where the title, the declination and the scale are printed, and the room that they leave.
import ./area { Area }
import ./lake { map_height, map_width }
import ./names
import ./vector { Vector }

// The scale's bar, in map units.
pub const bar_length = 500.0 / lake.meters_per_unit

pub const diagram = legend_at(1048.0, 34.0, 130.0, 178.0)
pub const scale = legend_at(22.0, 924.0, bar_length + 64.0, 54.0)

pub fn title(letters: Size) -> Area { legend_at(22.0, 34.0, 16.0 * F64(letters) + 30.0, 56.0) }

fn legend_at(left: F64, top: F64, width: F64, height: F64) -> Area {
  reach = Vector { x: width, y: height } / 2.0
  Area { center: Vector { x: left, y: top } + reach, reach }
}

// Each legend has its whole corner of the map, and the title has room for the longest name. The
// sides are a unit or two from the printed ones, and making them exact would move some signs.
const title_corner = title(names.longest_for_lake).bottom_right() + Vector { x: 1.0 }
const diagram_corner = Vector { x: diagram.top_left().x + 2.0, y: diagram.bottom_right().y }
const scale_corner = Vector { x: scale.bottom_right().x.floor(), y: scale.top_left().y }

// Whether a box is on the map, and off its legends.
pub fn has_room(box: Area) -> Bool {
  (low, high) = (box.top_left(), box.bottom_right())
  is_on_map = low.x >= 0.0 and low.y >= 0.0 and high.x <= map_width and high.y <= map_height
  is_on_title = low.x < title_corner.x and low.y < title_corner.y
  is_on_diagram = high.x > diagram_corner.x and low.y < diagram_corner.y
  is_on_scale = low.x < scale_corner.x and high.y > scale_corner.y
  is_on_map and not (is_on_title or is_on_diagram or is_on_scale)
}
