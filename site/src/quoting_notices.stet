// Some of Stet's notices quote a field, which may hold a title or a name. If one would be garbled,
// it's drawn here, and Stet draws the rest as usual.
import notices { Notice, Notices }
import ./language { in_sentence, is_persian }

// For one field's notices, such as the question about someone else's change to it.
pub view FieldNotices(field: Str) {
  <Notices field={field} class="quoting">
    view show(notice) { <IfGarbled notice={notice}/> }
  </Notices>
}

pub view LostTypingNotices() {
  <Notices status class="quoting floating">
    view show(notice) {
      if notice.quote != "" { <IfGarbled notice={notice}/> }
    }
  </Notices>
}

view IfGarbled(notice: Notice) {
  live text = with_quote_isolated(notice.text)

  if @text != notice.text {
    <div class="alert warning row"><p>{@text}</p><notices.Buttons notice={notice}/></div>
  }
}

// A quote has a line for each field, and may have quotation marks of its own.
fn with_quote_isolated(text: Str) -> Text {
  (open, close) = if is_persian() { ("«", "»") } else { ("“", "”") }
  (before, some(rest)) = text.cut_text(open) else return text
  parts = rest.split_text(close).list()
  [_, .., after] = parts else return text
  lines = parts[..parts.size - 1].join(close).lines().map(line => in_sentence(line))
  "{before}{open}{lines.join("\n")}{close}{after}"
}
