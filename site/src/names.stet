import random { Rng }

const lakes: List<Text> = [
  "Loon", "Tamarack", "Otter Slide", "Burntwood", "Whiskey Jack", "Kettle", "Moose Ear", "Alder",
  "Lost Paddle", "Pickerel", "Bannock", "Cranberry", "Thunder", "Merganser", "Snowshoe", "Heron",
  "Crooked Pine", "Muskeg", "Wolf Willow", "Blue Jay", "Sweetgale", "Long Carry", "Marten", "Ember",
]

const islands: List<Text> = [
  "Gull", "Birch", "Bear", "Cedar", "Mink", "Raven", "Crow", "Fox", "Moss", "Pike", "Owl", "Tern",
  "Ash", "Elk", "Fern", "Hare", "Lynx", "Wren", "Flint", "Cache", "Camp", "Toad", "Teal", "Reed",
  "Bass", "Wolf", "Duck", "Pine", "Stone", "Smoke",
]

// In letters.
pub const longest_for_lake =
  lakes.map(name => in_full(name).size).max() else panic("there are some")

pub fn for_lake(edit rng: Rng) -> Text { in_full(lakes[rng.below(lakes.size)]) }

fn in_full(lake: Str) -> Text { "{lake} Lake" }

// No two are the same.
pub fn for_islands(edit rng: Rng, count: Size) -> List<Text> {
  rng.sample(islands, count).map(name => "{name} Island")
}
