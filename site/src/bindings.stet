// How an album's binding is named.
import messages
import ../../share/binding { Binding }

pub fn binding_name(binding: Binding) -> Text {
  if binding.max_sheets is some(sheets) { say(:sewn(sheets)) } else { say(:loose) }
}

table Say           | text: Literal? {
  loose             | `Loose leaves`
  sewn(sheets: Int) | `Sewn in gatherings of up to {sheets, plural, one {# sheet} other {# sheets}}`
}

Say is translated
