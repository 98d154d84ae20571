// Fields that several forms use.
import editing { Draft }
import messages
import ../../share/bilingual { Bilingual }
import ./direction { direction_of }
import ./quoting_notices { FieldNotices }

// An input and its label. If what's typed is refused, Stet puts the reason after the label, inside
// the div.
pub view Field(label: Str, ...input) {<div><label>{label} <input .../></label></div>}

// If the title is only a part of the form's draft, `path` leads to it, as "title." does.
pub view TitleFields(edit title: Draft<Bilingual>, path: Str = "") {
  <BilingualFields
    words={edit @title}
    english={:english_title}
    persian={:persian_title}
    path={path}
  />
}

pub view NameFields(edit name: Draft<Bilingual>) {
  <BilingualFields words={edit @name} english={:english_name} persian={:persian_name}/>
}

// `english` and `persian` are the two fields' labels.
view BilingualFields(edit words: Draft<Bilingual>, english: Say, persian: Say, path: Str = "") {
  <WordsField
    label={say(english)}
    field="{path}english"
    value={edit @words.english}
    dir={direction_of(@words.english.text()).dir}
    required
  />
  <WordsField
    label={say(persian)}
    field="{path}persian"
    value={edit @words.persian}
    dir={direction_of(@words.persian.text(), if_no_letter: :right_to_left).dir}
    lang="fa"
  />
}

view WordsField(label: Str, field: Str, ...input) {
  <div><label>{label} <input .../></label><FieldNotices field={field}/></div>
}

table Say       | text: Literal? {
  english_title | `Title in English`
  persian_title | `Title in Persian`
  english_name  | `Name in English`
  persian_name  | `Name in Persian`
}

Say is translated
