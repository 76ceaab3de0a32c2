// Random outlines that look like the shores of a lake and its islands.
import math { tau }
import random { Rng }
import ./lake { map_middle }
import ./outline { Outline }
import ./vector { Vector }

// A closed wiggle from -1 to 1, made of waves that get smaller as they get shorter.
pub fn wiggle(edit rng: Rng, points: Size, waves: Size) -> List<F64> {
  var heights = List.filled(points, 0.0)
  for wave in 2..2 + waves {
    size = (0.4 + rng.float()) / F64(wave + 1).pow(1.05)
    phase = rng.float() * tau
    for index in 0..points {
      heights[index] += size * (phase + tau * F64(wave * index) / F64(points)).sin()
    }
  }

  (low, high) = (heights.min() else 0.0, heights.max() else 0.0)
  heights.map(height => 2.0 * (height - low) / (high - low) - 1.0)
}

// It leaves the map's corners free for the title, the scale and the declination.
pub fn lake_shore(edit rng: Rng) -> Outline {
  heights = wiggle(edit rng, 320, 56)
  corners = List.filled_by(heights.size, index => {
    ray = vector.toward(360.0 * F64(index) / F64(heights.size))
    reach = 0.79 + 0.23 * heights[index]
    (map_middle + Vector { x: ray.x * 555.0, y: ray.y * 455.0 } * reach).rounded()
  })

  Outline { corners }
}

// The corners of an island round (0, 0), none further out than `radius`. Like those that a glacier
// has scraped, it's longest along the grain of the land.
pub fn island(edit rng: Rng, radius: F64, grain: F64) -> List<Vector> {
  points = (radius * 0.7).to_int_clamped(12, 60)
  heights = wiggle(edit rng, points, points / 5)
  slimness = 0.5 + 0.35 * rng.float()
  angle = grain + 40.0 * (rng.float() - 0.5)
  List.filled_by(points, index => {
    ray = vector.toward(360.0 * F64(index) / F64(points))
    reach = radius * (0.77 + 0.23 * heights[index])
    (Vector { x: ray.x * slimness, y: ray.y } * reach).rotated(angle)
  })
}

pub fn placed(corners: [Vector], center: Vector) -> Outline {
  Outline { corners: corners.map(corner => (center + corner).rounded()) }
}
