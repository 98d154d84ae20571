// Keeps a title or a name whole, in the direction of its first letter, among words that may run the
// other way. This works on text, since a question, a select's option and a tab's title can't have
// markup.
import unicode
import ../../share/bilingual { is_unseen }

pub table Direction | dir: Literal | isolate: Str {
  left_to_right     | "ltr"        | "\u{2066}"
  right_to_left     | "rtl"        | "\u{2067}"
}

const end_of_isolate = "\u{2069}"

// A browser would go by a direction mark that came before the first letter, so this doesn't ask it.
pub fn direction_of(text: Str, if_no_letter: Direction = :left_to_right) -> Direction {
  for c in text.chars {
    if is_letter(c) {
      return if is_right_to_left(c) { :right_to_left } else { :left_to_right }
    }
  }

  if_no_letter
}

// For drawing among words that run in the direction `around`. Text that would be drawn the same is
// left as it is, so that it can be copied, or found in a select by typing it.
pub fn isolated(text: Str, around: Direction) -> Text {
  inside = contained(text)
  if inside.chars.all(c => goes_with(c, around)) { return inside }
  "{direction_of(inside).isolate}{inside}{end_of_isolate}"
}

// Leaves out whatever could override the text's direction, or reach beyond its end.
pub fn contained(text: Str) -> Text {
  var kept = "", has_letter = false
  for c in text.chars {
    has_letter = has_letter or is_letter(c)
    is_control = c is '\u{202a}'..='\u{202e}' | '\u{2066}'..='\u{2069}'
    if is_control or (is_mark(c) and not has_letter) { continue }

    // A paragraph's end would end the isolate too.
    kept.push_char(
      if c is '\n' | '\r' | '\u{1c}'..='\u{1e}' | '\u{85}' | '\u{2029}' { ' ' } else { c }
    )
  }

  kept
}

// Digits and punctuation are only safe from left to right.
table goes_with(c: Char, around: Direction) -> Bool {
  _ | :left_to_right => not is_right_to_left(c) and not is_mark(c)
  _ | :right_to_left => c == ' ' or (is_letter(c) and is_right_to_left(c))
}

fn is_letter(c: Char) -> Bool { unicode.is_letter(c) and not is_unseen(c) }

fn is_mark(c: Char) -> Bool { c is '\u{200e}' | '\u{200f}' | '\u{61c}' }

// These are the ranges that Unicode keeps for such scripts.
fn is_right_to_left(c: Char) -> Bool {
  c is '\u{590}'..='\u{8ff}' | '\u{fb1d}'..='\u{fdff}' | '\u{fe70}'..='\u{fefe}'
    | '\u{10800}'..='\u{10fff}' | '\u{1e800}'..='\u{1efff}'
}
