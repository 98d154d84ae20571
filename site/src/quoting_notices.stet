// Some of Stet's notices quote a field, which may hold a title or a name. If one would be garbled,
// it's drawn here, and Stet draws the rest as usual.
import notices { Notices }
import ./language { in_sentence, is_persian }

// With a `field`, this has the question about someone else's change to it. With none, it has the
// notices about typing that was lost.
pub view QuotingNotices(field: Str = "") {
  <Notices field={field} status={field == ""} class="quoting" class.floating={field == ""}>
    view show(notice) {
      text = with_quote_isolated(notice.text)
      if (field != "" or notice.quote != "") and text != notice.text {
        <div class="alert warning row"><p>{text}</p><notices.Buttons notice={notice}/></div>
      }
    }
  </Notices>
}

// A quote has a line for each field, and may have quotation marks of its own.
fn with_quote_isolated(text: Str) -> Text {
  (open, close) = if is_persian() { ("«", "»") } else { ("“", "”") }
  (before, some(rest)) = text.cut_text(open) else return text
  parts = rest.split_text(close).list()
  [_, .., after] = parts else return text
  lines = parts[..parts.size - 1].join(close).lines().map(line => in_sentence(line))
  "{before}{open}{lines.join("\n")}{close}{after}"
}
