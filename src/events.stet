// The entries in an album's history, as they're saved.
import ../share/bilingual { Bilingual }
import ../share/binding { Binding }

pub type Deed =
  | began
  | renamed
  | added
  | edited
  | changed_picture
  | removed
  | reordered
  | changed_binding(from: Binding, to: Binding)
  | approved
  | requested_change
  | took_back
  | reminded
  | released

// A painting's painter before an edit and after it, by their names at the time.
pub data Handover { from: Bilingual, to: Bilingual }

pub data Event {
  deed: Deed,
  title: Bilingual,                   // the painting's or the album's, as it was then
  asked_again: List<Bilingual> = [],  // the titles of the paintings whose answers this undid
  note_id: Text? = none,
  handover: Handover? = none,  // if an edit changed the painter
}

pub data RecordedEvent {
  at: Moment,
  actor_id: Text,
  actor_name: Bilingual? = none,  // as it was then, or none if an earlier build saved the entry
  event: Event,
}
