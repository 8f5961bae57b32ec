// The name of the place that a route serves.

pub const most_characters = 20

pub type Place = Text where 1 <= it.char_count() <= most_characters

// Two places are the same if their keys are.
pub fn key(place: Str) -> Text { place.lower_ascii() }
