// Names are built from letters, each of which can be typed in several ways. So a test knows which
// are the same without looking at their text.
table Letter | spellings: [Str; 3] {
  r          | ["r", "R", "r"]
  e          | ["e", "E", "e"]
  e_acute    | ["\u{e9}", "\u{c9}", "e\u{301}"]
  yeh        | ["\u{6cc}", "\u{64a}", "\u{6cc}"]
  yeh_hamza  | ["\u{626}", "\u{64a}\u{654}", "\u{6cc}\u{654}"]
  kaf        | ["\u{6a9}", "\u{643}", "\u{6a9}"]
  gaf        | ["\u{6af}", "\u{6af}", "\u{6af}"]
}

const gaps: [Str] = ["", " ", "  ", "\t", "\u{a0}", "\u{200c}", "\u{200b}", "\u{200f}"]

data Keystroke { spelling: u8, gap: u8 }

fn typed(letters: [Letter], keystrokes: [Keystroke; 3]) -> Text {
  var text = ""
  for i, letter in letters {
    text.add(gaps[Int(keystrokes[i].gap) % gaps.size])
    text.add(letter.spellings[Int(keystrokes[i].spelling) % 3])
  }

  text
}

test "names are alike just when they have the same letters, however they're typed" (
  letters: [Letter; 3],
  one_way: [Keystroke; 3],
  another_way: [Keystroke; 3],
) {
  name = typed(letters, one_way)
  expect not are_alike(name, typed(letters[..2], another_way))
  for at in 0..3 {
    for letter in Letter.all {
      var changed = letters
      changed[at] = letter
      expect are_alike(name, typed(changed, another_way)) == (letter == letters[at])
    }
  }
}

fn named(english: Str, persian: Str = "") -> Bilingual { Bilingual { english, persian } }

test comes_to_share {
  none, named("Reza"), named("Sadiq")                              => false
  none, named("Reza", "آقا"), named("Reza", "رضا")                 => true
  none, named("Riza", "رضا"), named("Reza", "رضا")                 => true

  // The English stands in for a missing Persian form, on either side, but not for one that's there.
  none, named("Ustad", "Sadiq"), named("Sadiq")                    => true
  none, named("Sadiq", " "), named("Ustad", "Sadiq")               => true
  none, named("Ustad", "Reza"), named("Reza", "رضا")               => false

  // A shared form can be kept, but sharing one gives no right to the other.
  named("Reza"), named("REZA", "رضا"), named("Reza")               => false
  named("Reza", "رضا"), named("Riza", "رضا"), named("Reza", "رضا") => false
  named("Reza", "آقا"), named("Reza", "رضا"), named("Reza", "رضا") => true
  named("Riza", "رضا"), named("Reza", "رضا"), named("Reza", "رضا") => true
}

test "a name prints as nothing just when comparing names would ignore all of it" (
  codes: [u16; 2],
  gap: u8,
) {
  for code in [Int(codes[0]), 0x2000 + Int(codes[1]) % 0x70, 0xe0000 + Int(codes[1]) % 0x2000] {
    text: Text = "\u{200e}{Char.of(code) else continue}{gaps[Int(gap) % gaps.size]}"
    expect (named(text).accepted() fails _) == are_alike(text, "")
    expect named("Reza", text).accepted().in_persian()
      == if are_alike(text, "") { "Reza" } else { text }
  }
}
