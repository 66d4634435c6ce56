// What a made room can be called.
import unicode

pub const max_length = 40

// A letter with its accents is one character, and so is an emoji, however it's put together.
pub type Title = Text
  where not unicode.trim(it).is_empty() and unicode.grapheme_count(it) <= max_length

test "a title has 1 to 40 characters, whatever their size in bytes" {
  character = each("a", "ë", "e\u{308}", "🐐", "👩‍🌾")
  expect [0, 1, 40, 41].map(count => Title.of(character.repeat(count)) is not none)
    == [false, true, true, false]
}

expect Title.of(" \u{a0}") is none
