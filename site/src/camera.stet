// Which part of the map is on show.
import ./lake { map_height, map_width }
import ./session
import ./vector { Vector }

const close_zoom = 2.8

pub data Camera { corner: Vector = Vector {}, zoom: F64 = 1.0 }

// The ring is too small to set from afar.
pub live is_close_up = session.current.phase is :setting(:ring) | :setting(:correction)

pub live view_of_map = if @is_close_up {
  close_up(session.current.compass.center)
} else {
  Camera {}
}

// It never looks past the map's edge.
fn close_up(place: Vector) -> Camera {
  (width, height) = (map_width / close_zoom, map_height / close_zoom)
  corner = Vector {
    x: (place.x - width / 2.0).clamp(0.0, map_width - width),
    y: (place.y - height / 2.0).clamp(0.0, map_height - height),
  }

  Camera { corner, zoom: close_zoom }
}

// The place on the map that's under a pixel of a picture this wide.
pub fn Camera.place_at(self, pixel: Vector, picture_width: F64) -> Vector {
  @corner + pixel * (map_width / picture_width / @zoom)
}

test "the middle of a close-up is its subject, unless that's near the edge" {
  middle = Vector { x: 300.0, y: 250.0 }
  subject = Vector { x: 700.0, y: 300.0 }
  expect close_up(subject).place_at(middle, 600.0).rounded() == subject.rounded()
  expect close_up(Vector { x: 104.0, y: 104.0 }).corner == Vector {}
}
