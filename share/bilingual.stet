// Titles and names, which each edition prints in its own language.
import calls
import unicode

// A form shows the message that follows each `where`.
pub type English = Text
  where not it.is_blank() and it.char_count() <= 100,
    "Enter this in English, in up to 100 characters."

pub type Persian = Text where it.char_count() <= 100, "Keep this to 100 characters."

pub data Bilingual { english: English, persian: Persian = "" }

// The English stands in for a Persian form that hasn't been given.
pub fn Bilingual.in_persian(self) -> Text {
  if @persian.is_blank() { @english } else { @persian }
}

// Whether each edition has something to print.
pub fn Bilingual.is_legible(self) -> Bool {
  not prints_nothing(@english) and not prints_nothing(@in_persian())
}

// What's saved when this is typed in a form, whose English field is `field`. The types can't refuse
// what prints as nothing, since saved data has some.
pub fn Bilingual.accepted(self, field: Str = "english") -> Bilingual {
  claim fails == prints_nothing(@english)
  claim if succeeds { result.is_legible() and result.english == @english }
  claim if @is_legible() { succeeds and result == self }

  if prints_nothing(@english) {
    fail calls.invalid("Enter this in English, in up to 100 characters.", field: field)
  }

  if prints_nothing(@in_persian()) { Bilingual { english: @english } } else { self }
}

fn prints_nothing(text: Str) -> Bool { text.chars.all(c => is_unseen(c)) }

// The zero-width non-joiner and the direction marks are among the ignorable characters.
pub fn is_unseen(c: Char) -> Bool { c.is_space() or unicode.is_default_ignorable(c) }

expect Bilingual { english: "Rose", persian: "گل" }.in_persian() == "گل"
expect Bilingual { english: "Rose", persian: " " }.in_persian() == "Rose"
