// Titles and names, which each edition prints in its own language.

// A form shows the message that follows each `where`.
pub type English = Text
  where not it.is_blank() and it.char_count() <= 100,
    "Enter this in English, in up to 100 characters."

pub type Persian = Text where it.char_count() <= 100, "Keep this to 100 characters."

pub data Bilingual { english: English, persian: Persian = "" }

// The English stands in for a Persian form that hasn't been given.
pub fn Bilingual.in_persian(self) -> Text {
  if @persian.is_blank() { @english } else { @persian }
}

expect Bilingual { english: "Rose", persian: "گل" }.in_persian() == "گل"
expect Bilingual { english: "Rose", persian: " " }.in_persian() == "Rose"
