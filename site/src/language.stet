// Shows titles and names in the language that the app is being read in, or that an edition is in.
import locale
import messages
import ../../share/bilingual { Bilingual }
import ../../share/editions { Edition }

pub fn is_persian() -> Bool { locale.language().starts_with("fa") }

pub fn local(words: Bilingual) -> Text {
  if is_persian() { words.in_persian() } else { words.english }
}

// The form that `local` leaves out, if there's more than one.
pub view OtherLanguage(words: Bilingual) {
  if words.persian.is_blank() { return }
  if is_persian() {
    <bdi lang="en">{words.english}</bdi>
  } else {
    <bdi lang="fa">{words.persian}</bdi>
  }
}

// As in “Rose”, “Lion”, and “Owl”.
pub fn quoted_list(titles: [Bilingual]) -> Text {
  locale.list(titles.map(title => say(:quoted(local(title)))))
}

pub fn printed(words: Bilingual, edition: Edition) -> Text {
  if edition is :persian { words.in_persian() } else { words.english }
}

pub fn printed_number(number: Int, edition: Edition) -> Text {
  var text: Text = "{number}"
  if edition is :persian {
    for value, digit in persian_digits { text = text.replace("{value}", digit) }
  }

  text
}

const persian_digits = ["۰", "۱", "۲", "۳", "۴", "۵", "۶", "۷", "۸", "۹"]

expect printed_number(1209, :persian) == "۱۲۰۹"

table Say             | text: Literal? {
  quoted(title: Text) | `“{title}”`
}

Say is translated
