// Fields that several forms use.
import editing { Draft }
import messages
import ../../share/bilingual { Bilingual }

// An input and its label. If what's typed is refused, Stet puts the reason after the label, inside
// the div.
pub view Field(label: Str, ...input) {<div><label>{label} <input .../></label></div>}

pub view TitleFields(edit title: Draft<Bilingual>) {
  <Field label={say(:english_title)} value={edit @title.english} dir="ltr" required/>
  <Field label={say(:persian_title)} value={edit @title.persian} dir="rtl" lang="fa"/>
}

pub view NameFields(edit name: Draft<Bilingual>) {
  <Field label={say(:english_name)} value={edit @name.english} dir="ltr" required/>
  <Field label={say(:persian_name)} value={edit @name.persian} dir="rtl" lang="fa"/>
}

table Say       | text: Literal? {
  english_title | `Title in English`
  persian_title | `Title in Persian`
  english_name  | `Name in English`
  persian_name  | `Name in Persian`
}

Say is translated
