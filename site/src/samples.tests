// A lake that's simple enough to work out by hand, for the tests of several modules.
import ./crossing { Crossing }
import ./lake { Island, Lake }
import ./outline { Coordinate, Outline, Point }

pub fn box(west: Coordinate, north: Coordinate, east: Coordinate, south: Coordinate) -> Outline {
  corners = [(west, north), (east, north), (east, south), (west, south)]
  Outline { corners: corners.map(((x, y)) => Point { x, y }) }
}

// Its shore runs from 100 to 900 each way, and the declination is 12° east.
pub fn square_lake(islands: List<Outline>) -> Lake {
  Lake {
    name: "Square Lake",
    declination: 12,
    shore: box(100, 100, 900, 900),
    islands: islands.map(shore => Island { name: "Island {shore.corners[0].x}", shore }),
  }
}

// It runs due east from (400, 500), and passes north of an island.
pub fn eastward() -> Crossing {
  water = square_lake([box(600, 560, 700, 700)])
  Crossing.of(water, Point { x: 400, y: 500 }, Point { x: 897, y: 500 }) else panic("it's clear")
}
