// Shows titles and names in the language that the app is being read in.
import locale
import ../../share/bilingual { Bilingual }

pub fn is_persian() -> Bool { locale.language().starts_with("fa") }

pub fn local(words: Bilingual) -> Text {
  if is_persian() { words.in_persian() } else { words.english }
}

// The form that `local` leaves out, if there's more than one.
pub view OtherLanguage(words: Bilingual) {
  if words.persian.is_blank() { return }
  if is_persian() {
    <bdi lang="en">{words.english}</bdi>
  } else {
    <bdi lang="fa">{words.persian}</bdi>
  }
}
