// Shows titles and names in the language that the app is being read in, or that an edition is in.
// What's `drawable` is safe to put on the screen. What's `raw` is just as it was typed, so it could
// be drawn in pieces, or turn the words around it.
import locale
import messages
import router
import ../../share/bilingual { Bilingual }
import ../../share/editions { Edition }
import ./direction { contained, direction_of, isolated }

pub fn is_persian() -> Bool { locale.language().starts_with("fa") }

// For what isn't drawn, such as a spreadsheet, a screen reader's label or an avatar's initials.
// With no `edition`, it's in the language that the app is being read in.
pub fn raw(words: Bilingual, edition: Edition? = none) -> Text {
  is_in_persian = if edition is some(given) { given is :persian } else { is_persian() }
  if is_in_persian { words.in_persian() } else { words.english }
}

// For drawing, whether alone or among other words.
pub fn drawable(words: Bilingual, edition: Edition? = none) -> Text {
  in_sentence(raw(words, edition))
}

// Keeps a title or a name whole among words in the reader's language.
pub fn in_sentence(text: Str) -> Text {
  isolated(text, if is_persian() { :right_to_left } else { :left_to_right })
}

// Each language is offered in its own script, so that it can be found by someone who reads no
// other.
// The fragment is kept, since an invitation's code is in it.
pub view LanguageSwitch() {
  if is_persian() {
    <a class="button ghost" href="?lang=en#{router.fragment()}" lang="en">"English"</a>
  } else {
    <a class="button ghost" href="?lang=fa#{router.fragment()}" lang="fa">"فارسی"</a>
  }
}

// The form that `drawable` leaves out, if there's more than one.
pub view OtherLanguage(words: Bilingual) {
  if words.persian.is_blank() { return }
  <Drawable words={words} edition={if is_persian() { :english } else { :persian }}/>
}

// The same as `drawable`, but as an element that says which language it's in.
pub view Drawable(words: Bilingual, edition: Edition, ...bdi) {
  live text = raw(words, edition)

  <bdi lang={if edition is :persian { "fa" } else { "en" }} dir={direction_of(@text).dir} ...>
    {contained(@text)}
  </bdi>
}

// As in “Rose”, “Lion”, and “Owl”.
pub fn quoted_list(titles: [Bilingual]) -> Text {
  locale.list(titles.map(title => say(:quoted(drawable(title)))))
}

pub fn printed_number(number: Int, edition: Edition) -> Text {
  var text: Text = "{number}"
  if edition is :persian {
    for value, digit in persian_digits { text = text.replace("{value}", digit) }
  }

  text
}

const persian_digits = ["۰", "۱", "۲", "۳", "۴", "۵", "۶", "۷", "۸", "۹"]

expect printed_number(1209, :persian) == "۱۲۰۹"

table Say             | text: Literal? {
  quoted(title: Text) | `“{title}”`
}

Say is translated
