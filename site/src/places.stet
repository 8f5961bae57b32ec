// The name of the place that a route serves.
import unicode

pub const most_characters = 20

pub type Place = Text where 1 <= it.char_count() <= most_characters

pub fn read(typed: Str) -> Place? { Place.of(unicode.trim(typed)) }

// Two places are the same if their keys are.
pub fn key(place: Str) -> Text { place.lower_ascii() }

// Keeps just the characters that a code can be made of.
pub fn letters_and_digits(place: Str) -> Text {
  var kept = ""
  for character in place.chars {
    if character is 'A'..='Z' | 'a'..='z' | '0'..='9' { kept.push_char(character) }
  }

  kept
}
