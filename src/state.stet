// What the server saves, and the rules that every change has to follow.
import server/backend_uploads { SavedFile }
import server/members
import server/private_rows { Private }
import server/saved_state
import server/store
import ../share/bilingual { Bilingual }
import ./account
import ./album { Album }
import ./album_rules {
  answers_fit_placements, ids_stay_distinct, has_same_plan, answers_stay_single,
  new_pictures_are_saved, is_agreed_if_released, new_answers_are_own, others_answers_stand,
  new_titles_are_legible, revisions_follow_answers, shows_picture,
}
import ./events { RecordedEvent }
import ./names
import ./roles { Role }

// What others are shown of someone. Their email address is kept with their account.
pub data Profile { name: Bilingual }

pub type NoteText = Text
  where not it.is_blank() and it.char_count() <= 1_000,
    "Say what you'd like changed, in up to 1,000 characters."

// What a painter wrote when they asked for a change. It may well be about a colleague's work.
pub data Note { text: NoteText }

pub type State {
  pub profiles: store.Table<Text, Profile> = store.Table(),  // by user id
  pub albums: store.Table<Text, Album> = store.Table(),      // by id

  // By user id, how many times someone has been enabled, disabled, promoted or demoted.
  pub account_revisions: store.Table<Text, Int> = store.Table(),

  // The rest belong to an album, so each key is its id and then the row's.
  pub history: store.Table<(Text, Text), RecordedEvent> = store.Table(),
  pub pictures: store.Table<(Text, Text), SavedFile> = store.Table(),
  pub notes: store.Table<(Text, Text), Private<Note>> = store.Table(),
}

pub State is store.Tables

// Everyone has a profile, including those who are disabled or haven't accepted their invitation.
pub fn State.is_name_taken(self, member_id: Str, was: Bilingual?, name: Bilingual) -> Bool {
  claim result == any other_id: Text {
    other_id != member_id
      and @profiles.row(other_id) is some(other)
      and names.comes_to_share(was, name, other.name)
  }

  @profiles.all().to_list().any(((other_id, other)) => {
    other_id != member_id and names.comes_to_share(was, name, other.name)
  })
}

pub const database = saved_state.Database<State>.new()

// Users sign in with an email address that they've shown is theirs. Their session is in a cookie.
pub const store_options: saved_state.Options = saved_state.Options {
  members: members.Options {
    token_transport: :cookie,
    names: :confirmed_emails,
    top_role: Role.master.rank(),  // so that a master who leaves can be removed by another
  },
}

pub State is saved_state.Stored {
  keeps_members = true
  keeps_jobs = true
  keeps_files = true
  staff_role = Role.master.rank()

  // This runs after every change, whichever mutation made it. If a rule is broken, nothing is
  // saved.
  fn rules(before: State, after: State, edit tx: saved_state.Tx) {
    State { profiles, albums, account_revisions, history, pictures, notes } = after
    is_master = tx.role >= Role.master.rank()

    only_own_name =
      profiles.all_changes(before.profiles, (member_id, _, _) => member_id == tx.user_id)
    tx.guard_rule("only a master can set someone else's name", only_own_name or is_master)

    distinct_names = profiles.all_changes(before.profiles, (member_id, was, now) => {
      name = now?.name else return true
      is_from_settings = was is none and member_id == tx.user_id and name == names.first_master
      is_from_settings or not after.is_name_taken(member_id, was?.name, name)
    })

    kept_names = tx.keeps_rule("nobody takes a name that another person has", distinct_names)
    proved require kept_names

    // An earlier build may have saved one that prints as nothing, and that can stay.
    legible_names = profiles.all_changes(before.profiles, (_, was, now) => {
      name = now?.name else return true
      name.is_legible() or was?.name == name
    })

    kept_legible_names = tx.keeps_rule("no new name prints as nothing", legible_names)
    proved require kept_legible_names

    legible_titles =
      albums.all_changes(before.albums, (_, was, now) => new_titles_are_legible(was, now))
    kept_legible_titles = tx.keeps_rule("no new title prints as nothing", legible_titles)
    proved require kept_legible_titles

    // Otherwise an old screen's revision could come round again.
    rising_revisions = account_revisions.all_changes(
      before.account_revisions,
      (member_id, was, now) => {
        if now is some(revision) { revision > (was else 0) } else { not profiles.has(member_id) }
      },
    )

    kept_revisions = tx.keeps_rule("an account's revision only rises", rising_revisions)
    proved require kept_revisions

    same_plans = albums.all_changes(before.albums, (_, was, now) => has_same_plan(was, now))
    kept_plans = tx.keeps_rule("only a master plans an album", same_plans or is_master)
    proved require kept_plans

    own_answers =
      albums.all_changes(before.albums, (_, was, now) => new_answers_are_own(was, now, tx.user_id))
    kept_own_answers = tx.keeps_rule("only a painting's own painter answers for it", own_answers)
    proved require kept_own_answers

    answers_stand =
      albums.all_changes(before.albums, (_, was, now) => others_answers_stand(was, now, tx.user_id))
    kept_answers = tx.keeps_rule("only its painter takes an answer back", answers_stand)
    proved require kept_answers

    // Otherwise a warning about an earlier answer would cover a later one.
    told_apart =
      albums.all_changes(before.albums, (_, was, now) => revisions_follow_answers(was, now))
    kept_apart = tx.keeps_rule("a new answer has a higher revision than any before it", told_apart)
    proved require kept_apart

    is_agreed = albums.all_changes(before.albums, (_, _, now) => is_agreed_if_released(now))
    kept_agreed = tx.keeps_rule("an album is released only once everyone has agreed", is_agreed)
    proved require kept_agreed

    is_final = albums.all_old_rows(before.albums, album => album.release is none)
    kept_final = tx.keeps_rule("a released album never changes", is_final)
    proved require kept_final

    true_history = history.all_changes(before.history, (key, was, now) => match (was, now) {
      (none, some(recorded)) => recorded.actor_id == tx.user_id
      (_, none) => not albums.has(key.0)
      else => false
    })

    kept_history =
      tx.keeps_rule("the history says who did it, and is never rewritten", true_history)
    proved require kept_history

    named_authors = history.all_changes(before.history, (_, _, now) => {
      recorded = now else return true
      recorded.actor_name == account.name_of(after, tx.user_id)
    })

    kept_authors = tx.keeps_rule("a new entry has its author's name", named_authors)
    proved require kept_authors

    same_pictures = pictures.all_changes(
      before.pictures,
      (key, was, _) => was is none or not shows_picture(albums.get(key.0), key.1),
    )
    kept_pictures = tx.keeps_rule("a picture that's in an album is never replaced", same_pictures)
    proved require kept_pictures

    own_notes = notes.all_changes(before.notes, (key, was, now) => match (was, now) {
      (none, some(note)) => note.owner == tx.user_id
      (_, none) => not albums.has(key.0)
      else => false
    })

    kept_notes = tx.keeps_rule("a note is its writer's, and is never rewritten", own_notes)
    proved require kept_notes

    nothing_left = albums.all_changes(before.albums, (id, _, now) => {
      now is not none
        or history.count_under(id) + pictures.count_under(id) + notes.count_under(id) == 0
    })

    kept_nothing_left = tx.keeps_rule("a deleted album leaves nothing behind", nothing_left)
    proved require kept_nothing_left
  }

  // These run after every change too, and on all the albums when a new release starts. A proof
  // begins from any rows at all, so each says that an album stays sound if it was. At a start,
  // every album counts as new, and so has to be sound.
  fn invariants(before: State, after: State, edit checks: saved_state.Checks) {
    State { albums, pictures, .. } = after

    distinct_paintings =
      albums.all_changes(before.albums, (_, was, now) => ids_stay_distinct(was, now))
    kept_distinct = checks.keeps_rule("an album's paintings have different ids", distinct_paintings)
    proved require kept_distinct

    answers_fit =
      albums.all_changes(before.albums, (_, was, now) => answers_fit_placements(was, now))
    kept_answers_fit = checks.keeps_rule("a different neighbor needs a new answer", answers_fit)
    proved require kept_answers_fit

    single_answers =
      albums.all_changes(before.albums, (_, was, now) => answers_stay_single(was, now))
    kept_single = checks.keeps_rule("a placement has at most one answer", single_answers)
    proved require kept_single

    // Otherwise a file could be put under that id later, even after the release.
    saved_pictures = albums.all_changes(before.albums, (album_id, was, now) => {
      new_pictures_are_saved(was, now, id => pictures.has((album_id, id)))
    })

    kept_saved = checks.keeps_rule("a painting's picture is saved with its album", saved_pictures)
    proved require kept_saved
  }
}
