// When two people's names count as the same.
import unicode
import ../share/bilingual { Bilingual, is_unseen }

// A master whom the server's settings add starts with this, even if someone else has it.
pub const first_master = Bilingual { english: "The master", persian: "استاد" }

// Whether going from `was` to `now` has either edition print someone as it prints `other`, where it
// didn't before. `was` is none for someone new.
pub fn comes_to_share(was: Bilingual?, now: Bilingual, other: Bilingual) -> Bool {
  in_english = are_alike(now.english, other.english)
    and not (was is some(earlier) and are_alike(earlier.english, other.english))
  in_persian = are_alike(now.in_persian(), other.in_persian())
    and not (was is some(earlier) and are_alike(earlier.in_persian(), other.in_persian()))
  in_english or in_persian
}

fn are_alike(a: Str, b: Str) -> Bool { key_of(a) == key_of(b) }

fn key_of(name: Str) -> Text {
  var letters = ""
  for c in name.chars {
    if not is_unseen(c) { letters.push_char(c) }
  }

  // Arabic yeh and kaf become Persian. They're escaped here since they look the same.
  unicode.nfd(unicode.name_key(letters)).replace("\u{64a}", "\u{6cc}").replace("\u{643}", "\u{6a9}")
}
