// A name, a reason or an explanation has to say something.
import unicode

// Something that a person has written, which is more than spaces or punctuation.
pub type Words = Text where has_words(it)

spec fn is_wordy(character: Char) -> Bool { unicode.is_letter(character) or character is '0'..='9' }

spec fn has_visible_words(text: Str) -> Bool {
  any character in text.chars {
    is_wordy(character) and not unicode.is_default_ignorable(character)
  }
}

pub fn has_words(text: Str) -> Bool {
  claim result == any character in text.chars { is_wordy(character) }

  for character in text.chars {
    invariant (any other in text.chars { is_wordy(other) })
      == any other in _rest.chars { is_wordy(other) }

    if unicode.is_letter(character) or character.is_digit() { return true }
  }

  false
}

// Reads an explanation, a reason or a name. Unicode has a few letters that print as nothing, and
// they don't count. Words itself allows them, so that a book which was saved with one still opens.
pub fn read_words(typed: Str) -> Words? {
  claim if has_visible_words(typed) { result == typed } else { result is none }

  for character in typed.chars {
    invariant has_visible_words(typed) == has_visible_words(_rest)

    if unicode.is_default_ignorable(character) { continue }
    if unicode.is_letter(character) or character.is_digit() { return Words.of(typed) }
  }

  none
}

expect ["", " \n", "\u{a0}\u{200b}", "...", "?"].all(text => not has_words(text))
expect ["Hot oiler", "Válvula", "换阀"].all(text => has_words(text))

expect ["", "...", "\u{3164}", "\u{115f}\u{1160}.", "\u{ffa0}"].all(
  typed => read_words(typed) is none
)

expect ["7", "(换阀)", "\u{3164}Cut"].all(typed => read_words(typed) == typed)
