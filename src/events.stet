// The entries in an album's history, as they're saved.
import ../share/bilingual { Bilingual }

pub type Deed =
  | began
  | renamed
  | added
  | edited
  | changed_picture
  | removed
  | reordered
  | approved
  | requested_change
  | took_back
  | reminded
  | released

pub data Event {
  deed: Deed,
  title: Bilingual,                   // the painting's or the album's, as it was then
  asked_again: List<Bilingual> = [],  // the titles of the paintings whose answers this undid
  note_id: Text? = none,
}

pub data RecordedEvent { at: Moment, actor_id: Text, event: Event }
