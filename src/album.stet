// An album, as it's saved.
import calls
import ../share/bilingual { Bilingual }
import ../share/painting { Painting }

// The paintings are in the master's order.
pub data Album { title: Bilingual, paintings: List<Painting> = [] }

// Where a painting is in the order.
pub fn Album.position_of(self, painting_id: Str) -> Size {
  @paintings.find_where(painting => painting.work.id == painting_id)
    else fail calls.not_found("That painting is no longer in the album.")
}
