// What kind of try she's making, which settles whether it counts and whether she has hints.
import ./checkout { Leg }

pub type TryKind =
  | first_try      // A new lake, picked for her weak stage.
  | checkout(Leg)  // A new lake that her checkout awaits.
  | second_try     // The same bearing again, after either of those.
  | carrying_on    // A new bearing from where she missed, however often she tries it.

// She has seen this lake's marks, so practice says nothing about her weak stage.
pub fn TryKind.is_practice(self) -> Bool { self is :second_try | :carrying_on }

pub fn TryKind.has_hints(self) -> Bool { self is not :checkout(_) }

pub fn TryKind.leg(self) -> Leg? {
  if self is :checkout(leg) { leg } else { none }
}

// What "Try it again" makes of it.
pub fn TryKind.repeated(self) -> TryKind {
  if self == :carrying_on { :carrying_on } else { :second_try }
}

// Only a try on a new lake counts, so carrying on never does. Only a checkout goes without hints.
claim every kind: TryKind {
  kind.is_practice() == (kind is not :first_try | :checkout(_))
}

claim every kind: TryKind { kind.has_hints() == (kind.leg() is none) }
