// Fields that several forms use.
import editing { Draft }
import messages
import ../../share/bilingual { Bilingual }
import ./direction { direction_of }
import ./quoting_notices { QuotingNotices }

// An input and its label. If what's typed is refused, Stet puts the reason after the label, inside
// the div.
pub view Field(label: Str, ...input) {<div><label>{label} <input .../></label></div>}

// If the title is only a part of the form's draft, `path` leads to it, as "title." does.
pub view TitleFields(edit title: Draft<Bilingual>, path: Str = "") {
  <WordsField
    label={say(:english_title)}
    field="{path}english"
    value={edit @title.english}
    dir={english_dir(@title)}
    required
  />
  <WordsField
    label={say(:persian_title)}
    field="{path}persian"
    value={edit @title.persian}
    dir={persian_dir(@title)}
    lang="fa"
  />
}

pub view NameFields(edit name: Draft<Bilingual>) {
  <WordsField
    label={say(:english_name)}
    field="english"
    value={edit @name.english}
    dir={english_dir(@name)}
    required
  />
  <WordsField
    label={say(:persian_name)}
    field="persian"
    value={edit @name.persian}
    dir={persian_dir(@name)}
    lang="fa"
  />
}

view WordsField(label: Str, field: Str, ...input) {
  <div><label>{label} <input .../></label><QuotingNotices field={field}/></div>
}

fn english_dir(words: Draft<Bilingual>) -> Literal { direction_of(words.english.text()).dir }

fn persian_dir(words: Draft<Bilingual>) -> Literal {
  direction_of(words.persian.text(), if_no_letter: :right_to_left).dir
}

table Say       | text: Literal? {
  english_title | `Title in English`
  persian_title | `Title in Persian`
  english_name  | `Name in English`
  persian_name  | `Name in Persian`
}

Say is translated
