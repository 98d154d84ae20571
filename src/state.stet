// What the server saves, and the rules that every change has to follow. Each group of rules is
// a part, with its conditions below it. In those, `was` is none for a row that's being added, and
// `now` for one that's being removed.
part people_rules, album_rules, answer_rules, belongings_rules, album_invariants, state_claims

import server/backend_uploads { SavedFile }
import server/members
import server/private_rows { Private }
import server/saved_state
import server/store
import ../share/bilingual { Bilingual }
import ../share/editions { Edition, Face, book }
import ../share/painting { ids_of }
import ../share/placement {
  all_that_is_printed_is_placed, is_laid_out, placements, printed_placement,
}
import ./account
import ./album { Album, Answer }
import ./events { RecordedEvent }
import ./names
import ./roles { Role }

// What others are shown of someone. Their email address is kept with their account.
pub data Profile { name: Bilingual }

pub type NoteText = Text
  where not it.is_blank() and it.char_count() <= 1_000,
    "Say what you'd like changed, in up to 1,000 characters."

// What a painter wrote when they asked for a change. It may well be about a colleague's work.
pub data Note { text: NoteText }

pub type State {
  pub profiles: store.Table<Text, Profile> = store.Table(),  // by user id
  pub albums: store.Table<Text, Album> = store.Table(),      // by id

  // By user id, how many times someone has been enabled, disabled, promoted or demoted.
  pub account_revisions: store.Table<Text, Int> = store.Table(),

  // The rest belong to an album, so each key is its id and then the row's.
  pub history: store.Table<(Text, Text), RecordedEvent> = store.Table(),
  pub pictures: store.Table<(Text, Text), SavedFile> = store.Table(),
  pub notes: store.Table<(Text, Text), Private<Note>> = store.Table(),
}

pub State is store.Tables

// Everyone has a profile, including those who are disabled or haven't accepted their invitation.
pub fn State.is_name_taken(self, member_id: Str, was: Bilingual?, name: Bilingual) -> Bool {
  claim result == any other_id: Text {
    other_id != member_id
      and @profiles.row(other_id) is some(other)
      and names.comes_to_share(was, name, other.name)
  }

  @profiles.all().to_list().any(((other_id, other)) => {
    other_id != member_id and names.comes_to_share(was, name, other.name)
  })
}

pub const database = saved_state.Database<State>.new()

// Users sign in with an email address that they've shown is theirs. Their session is in a cookie.
pub const store_options: saved_state.Options = saved_state.Options {
  members: members.Options {
    token_transport: :cookie,
    names: :confirmed_emails,
    top_role: Role.master.rank(),  // so that a master who leaves can be removed by another
  },
}

pub State is saved_state.Stored {
  keeps_members = true
  keeps_jobs = true
  keeps_files = true
  staff_role = Role.master.rank()

  // This runs after every change, whichever mutation made it. If a rule is broken, nothing is
  // saved.
  fn rules(before: State, after: State, edit tx: saved_state.Tx) {
    keep_people_rules(before, after, edit tx)
    keep_album_rules(before, after, edit tx)
    keep_answer_rules(before, after, edit tx)
    keep_belongings_rules(before, after, edit tx)

    // One rule has to be here. Without a `proved require` of its own, this function would have to
    // prove those of the four above, in place of leaving them to each route.
    nothing_left =
      after.albums.all_changes(before.albums, (id, _, now) => leaves_nothing(after, id, now))
    kept_nothing_left = tx.keeps_rule("a deleted album leaves nothing behind", nothing_left)
    proved require kept_nothing_left
  }

  // This runs after every change too, and on all the albums when a new release starts.
  fn invariants(before: State, after: State, edit checks: saved_state.Checks) {
    State { albums, pictures, .. } = after

    distinct_paintings =
      albums.all_changes(before.albums, (_, was, now) => ids_stay_distinct(was, now))
    kept_distinct = checks.keeps_rule("an album's paintings have different ids", distinct_paintings)
    proved require kept_distinct

    answers_fit =
      albums.all_changes(before.albums, (_, was, now) => answers_fit_placements(was, now))
    kept_answers_fit = checks.keeps_rule("a different neighbor needs a new answer", answers_fit)
    proved require kept_answers_fit

    single_answers =
      albums.all_changes(before.albums, (_, was, now) => answers_stay_single(was, now))
    kept_single = checks.keeps_rule("a placement has at most one answer", single_answers)
    proved require kept_single

    saved_pictures = albums.all_changes(before.albums, (album_id, was, now) => {
      new_pictures_are_saved(was, now, id => pictures.has((album_id, id)))
    })

    kept_saved = checks.keeps_rule("a painting's picture is saved with its album", saved_pictures)
    proved require kept_saved
  }
}

fn is_by_master(tx: saved_state.Tx) -> Bool { tx.role >= Role.master.rank() }

fn leaves_nothing(after: State, album_id: Str, now: Album?) -> Bool {
  // A new table won't compile until it's listed here, so that its rules aren't forgotten.
  State { profiles: _, albums: _, account_revisions: _, history, pictures, notes } = after
  now is not none
    or history.count_under(album_id) + pictures.count_under(album_id) + notes.count_under(album_id)
      == 0
}
