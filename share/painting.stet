// A painting, as the master lists it.
import ./bilingual { Bilingual }

// What a painting is, wherever it's put.
pub data Work { id: Text, title: Bilingual, painter_id: Text, picture_id: Text? = none }

// How much of the album a painting takes. One that has its `own_opening` is on one page, and the
// master wants nothing opposite it.
pub type Span = one_page | own_opening | two_pages

pub data Painting { work: Work, span: Span }

pub fn ids_of(paintings: [Painting]) -> List<Text> { paintings.map(painting => painting.work.id) }

// Any painting that `order` leaves out goes last, so none is ever lost or repeated.
pub fn in_order(paintings: [Painting], order: [Text]) -> List<Painting> {
  claim is_permutation(result, paintings)

  paintings.sorted_by(painting => order.find(painting.work.id) else order.size)
}
