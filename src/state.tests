// These tests break each rule in `State.rules` on purpose. The mutations never do, so nothing else
// would notice if a rule were weakened or removed.

import server/attachments { fake_file }
import ../share/painting { Painting, Work, ids_of }
import ../share/placement { Placement }
import ./album { Answer, Release }
import ./events { Event }

const title = Bilingual { english: "Roses" }

fn by(painter_id: Str, id: Str) -> Painting {
  Painting { work: Work { id, title, painter_id }, span: :one_page }
}

fn approval(painting: Painting, neighbor: Painting) -> Answer {
  Answer {
    placement: Placement { work: painting.work, facing: :neighbor(neighbor.work) },
    verdict: :approved,
  }
}

const rose = by("ann", "rose")
const lion = by("bo", "lion")
const owl = by("bo", "owl")

// Ann's rose faces Bo's lion, and only Ann has approved.
const sample = Album { title, paintings: [rose, lion], answers: [approval(rose, lion)] }

const bo = Bilingual { english: "Bo" }

fn done_by(actor_id: Str, actor_name: Bilingual?) -> RecordedEvent {
  RecordedEvent {
    at: Moment.epoch(),
    actor_id,
    actor_name,
    event: Event { deed: :approved, title },
  }
}

fn file_of(contents: Str) -> SavedFile {
  SavedFile { file: fake_file(contents), name: "picture.jpg", media_type: "image/jpeg" }
}

// Returns whether the rules let `user_id` make this edit. The one called "master" has that role.
fn is_allowed(user_id: Str, album: Album = sample, make_edit: fn(edit State)) -> Bool {
  var before = State {}
  before.profiles.insert("bo", Profile { name: bo })
  before.profiles.insert("master", Profile { name: names.first_master })
  before.account_revisions.insert("bo", 2)
  before.albums.insert("1", album)
  before.history.insert(("1", "old"), done_by("ann", none))
  before.pictures.insert(("1", "scan"), file_of("a rose"))
  before.notes.insert(("1", "old"), Private("ann", Note { text: "Further back." }))
  role = if user_id == "master" { Role.master } else { Role.painter }
  var after = copy before, tx = saved_state.fake_tx(user_id, Moment.epoch(), role.rank())
  make_edit(edit after)
  saved_state.run_rules(before, after, edit tx)
  tx.broken_rule is none
}

fn may_change(user_id: Str, was: Album = sample, now: Album) -> Bool {
  is_allowed(user_id, was, current => current.albums.put("1", now))
}

fn delete_album(edit current: State) {
  current.albums.remove("1")
  current.history.remove(("1", "old"))
  current.pictures.remove(("1", "scan"))
  current.notes.remove(("1", "old"))
}

test "only a master can set someone else's name" {
  name = Bilingual { english: "Ann" }
  expect is_allowed(each("ann", "master"), current => current.profiles.put("ann", Profile { name }))
  expect not is_allowed("bo", current => current.profiles.put("ann", Profile { name }))
}

test "nobody takes a name that another person has" {
  taken = Profile { name: each(Bilingual { english: "bo" }, names.first_master) }
  expect not is_allowed("master", current => current.profiles.put("ann", taken))

  // Only a master whom the settings add has their first name saved in a change of their own.
  expect is_allowed("new", current => current.profiles.put("new", taken))
    == (taken.name == names.first_master)
  expect is_allowed("bo", current => current.profiles.put("bo", taken))
    == (taken.name.english == "bo")

  cy = Profile { name: Bilingual { english: "Cy" } }
  expect not is_allowed("master", current => {
    current.profiles.put("ann", cy)
    current.profiles.put("bo", cy)
  })
}

test "no new title or name prints as nothing, though a saved one can stay" {
  blank = each(Bilingual { english: "\u{200e}" }, Bilingual { english: "Iris", persian: "\u{ad} " })
  untitled = Painting { ..owl, work: Work { ..owl.work, title: blank } }
  expect not is_allowed("bo", current => current.profiles.put("bo", Profile { name: blank }))
  expect not may_change("master", now: Album { ..sample, title: blank })
  expect not may_change("master", now: Album { ..sample, paintings: [rose, lion, untitled] })

  saved = Album { title: blank, paintings: [untitled] }
  expect may_change("master", saved, Album { ..saved, paintings: [rose, untitled] })
  namesake = Painting { ..rose, work: Work { ..rose.work, title: blank } }
  expect not may_change("master", saved, Album { ..saved, paintings: [namesake, untitled] })
}

test "an account's revision only rises, and goes only with the account" {
  expect is_allowed("master", current => current.account_revisions.put("bo", 3))
  expect not is_allowed("master", current => current.account_revisions.put("bo", 1))
  expect not is_allowed("master", current => current.account_revisions.remove("bo"))
  expect is_allowed("master", current => {
    current.account_revisions.remove("bo")
    current.profiles.remove("bo")
  })
}

test "only a master plans an album" {
  user_id = each("master", "ann", "")
  is_master = user_id == "master"
  expect is_allowed(user_id, current => current.albums.put("2", Album { title })) == is_master
  expect is_allowed(user_id, current => delete_album(edit current)) == is_master
  expect may_change(user_id, now: Album { ..sample, paintings: [lion, rose] }) == is_master
  expect may_change(user_id, now: Album { ..sample, binding: :up_to_2 }) == is_master
  expect may_change(user_id, now: Album { ..sample, title: Bilingual { english: "Mine" } })
    == is_master
}

// The album with these answers, each of which has a higher revision than in `sample`.
fn answered(answers: List<Answer>) -> Album {
  Album { ..sample, answers, revisions: Map.of(ids_of(sample.paintings), id => (id, 1)) }
}

test "a new answer has a higher revision than any before it" {
  request = Answer { ..approval(rose, lion), verdict: :change_requested("old") }
  expect may_change("ann", now: answered([request]))
  expect not may_change("ann", now: Album { ..sample, answers: [request] })
  expect not may_change("master", answered(sample.answers), sample)
}

test "only a painting's own painter answers for it" {
  user_id = each("master", "ann", "bo", "")
  both = answered([approval(rose, lion), approval(lion, rose)])
  expect may_change(user_id, now: both) == (user_id == "bo")
  expect not is_allowed("master", current => current.albums.put("2", sample))
}

test "a different neighbor needs a new answer" {
  expect not may_change("master", now: Album { ..sample, paintings: [rose, owl, lion] })
  expect not may_change("master", now: Album { ..sample, paintings: [rose] })
  expect may_change("master", now: Album { title, paintings: [rose, owl, lion] })
  expect not may_change("ann", now: answered([approval(rose, owl)]))
}

test "only its painter takes an answer back" {
  user_id = each("master", "ann", "bo")
  expect may_change(user_id, now: Album { ..sample, answers: [] }) == (user_id == "ann")
}

test "a note is its writer's, and is never rewritten" {
  note = Private("ann", Note { text: "Not there." })
  expect is_allowed("ann", current => current.notes.put(("1", "new"), note))
  expect not is_allowed(each("bo", "master"), current => current.notes.put(("1", "new"), note))
  expect not is_allowed(each("ann", "master"), current => current.notes.put(("1", "old"), note))
  expect not is_allowed(each("ann", "master"), current => current.notes.remove(("1", "old")))
}

const agreed = Album { ..sample, answers: [approval(rose, lion), approval(lion, rose)] }

fn released(album: Album) -> Album {
  Album { ..album, release: Release { at: Moment.epoch(), painters: Map() } }
}

test "an album is released only by a master, once everyone has agreed" {
  expect may_change("master", agreed, released(agreed))
  expect not may_change("ann", agreed, released(agreed))
  expect not may_change("master", sample, released(sample))
  expect not may_change("master", Album { title }, released(Album { title }))

  request = Answer { ..approval(lion, rose), verdict: :change_requested("old") }
  disputed = Album { ..sample, answers: [approval(rose, lion), request] }
  expect not may_change("master", disputed, released(disputed))
}

test "a released album never changes" {
  final = released(agreed)
  expect not may_change("master", final, agreed)
  expect not may_change("master", final, Album { ..final, paintings: [lion, rose] })
  expect not may_change("master", final, Album { ..final, binding: :up_to_2 })
  expect not is_allowed("master", final, current => delete_album(edit current))
}

test "the history says who did it, and is never rewritten" {
  (forged, rewritten) = (done_by("bo", names.first_master), done_by("master", names.first_master))
  expect is_allowed("bo", current => current.history.put(("1", "new"), done_by("bo", bo)))
  expect not is_allowed("master", current => current.history.put(("1", "new"), forged))
  expect not is_allowed("master", current => current.history.put(("1", "old"), rewritten))
  expect not is_allowed("master", current => current.history.remove(("1", "old")))
}

test "a new entry has its author's name" {
  name: Bilingual? = each(none, some(bo), some(names.first_master))
  expect is_allowed("bo", it => it.history.put(("1", "new"), done_by("bo", name))) == (name == bo)
}

const pictured_rose = Painting { ..rose, work: Work { ..rose.work, picture_id: "scan" } }

const pictured = Album {
  title,
  paintings: [lion, pictured_rose],
  answers: [approval(lion, pictured_rose), approval(pictured_rose, lion)],
}

test "a picture that's in an album is never replaced or removed" {
  (user_id, album) = (each("master", "ann"), each(pictured, released(pictured)))
  expect not is_allowed(user_id, album, it => it.pictures.put(("1", "scan"), file_of("a weed")))
  expect not is_allowed(user_id, album, it => it.pictures.remove(("1", "scan")))
}

test "a picture goes when its painting gets another, or its album is deleted" {
  repainted = Painting { ..rose, work: Work { ..rose.work, picture_id: "new" } }
  expect is_allowed("master", pictured, current => {
    current.pictures.remove(("1", "scan"))
    current.pictures.insert(("1", "new"), file_of("a better rose"))
    current.albums.put("1", Album { title, paintings: [lion, repainted] })
  })

  expect is_allowed("master", pictured, current => delete_album(edit current))
}

test "an album's paintings have different ids" {
  plain = Album { title, paintings: [rose, lion] }
  namesake = each(rose, by("bo", "rose"), Painting { ..rose, span: :two_pages })
  expect may_change("master", plain, Album { title, paintings: [rose, lion, owl] })
  expect not may_change("master", plain, Album { title, paintings: [rose, lion, namesake] })
  expect not is_allowed("master", it => it.albums.put("2", Album {
    title,
    paintings: [rose, namesake],
  }))
}

// Otherwise Ann's one approval would count for both openings, since they're equal as values.
test "an approved opening can't be repeated" {
  expect not may_change("master", agreed, Album { ..agreed, paintings: [rose, lion, rose, lion] })
}

test "a placement has at most one answer" {
  request = Answer { ..approval(rose, lion), verdict: :change_requested("old") }
  expect may_change("ann", now: answered([request]))
  expect not may_change("ann", now: answered([approval(rose, lion), request]))
}

test "a painting's picture is saved with its album" {
  unsaved = Painting { ..rose, work: Work { ..rose.work, picture_id: "unsaved" } }
  expect may_change("master", now: Album { title, paintings: [pictured_rose] })
  expect not may_change("master", now: Album { title, paintings: [unsaved] })
  expect not is_allowed("master", it => it.albums.put("2", Album {
    title,
    paintings: [pictured_rose],
  }))
}

test "a deleted album leaves nothing behind" {
  left_behind = each(0..3)
  expect not is_allowed("master", current => {
    current.albums.remove("1")
    if left_behind != 0 { current.history.remove(("1", "old")) }
    if left_behind != 1 { current.pictures.remove(("1", "scan")) }
    if left_behind != 2 { current.notes.remove(("1", "old")) }
  })
}
