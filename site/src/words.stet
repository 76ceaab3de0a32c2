// What the page says about numbers and marks.
import ./bearing { Declination }

pub fn side(declination: Declination) -> Str {
  if declination > 0 { "east" } else { "west" }
}

pub fn declination(degrees: Declination) -> Text { "{degrees.abs()}° {side(degrees)}" }

pub fn signed(degrees: Int) -> Text {
  if degrees == 0 { "0°" } else if degrees > 0 { "+{degrees}°" } else { "−{-degrees}°" }
}
