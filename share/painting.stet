// A painting, as the master lists it.
import ./bilingual { Bilingual }

// What a painting is, wherever it's put.
pub data Work { id: Text, title: Bilingual, painter_id: Text, picture_id: Text? = none }

// How much of the album a painting takes. One that has its `own_opening` is on one page, and the
// master wants nothing opposite it.
pub type Span = one_page | own_opening | two_pages

pub data Painting { work: Work, span: Span }

pub fn ids_of(paintings: [Painting]) -> List<Text> { paintings.map(painting => painting.work.id) }

// The server keeps this true of every album (`State.invariants`).
pub spec fn have_distinct_ids(paintings: [Painting]) -> Bool {
  paintings.all_distinct(painting => painting.work.id)
}

// Any painting that `order` leaves out goes last, so none is ever lost or repeated.
pub fn in_order(paintings: [Painting], order: [Text]) -> List<Painting> {
  claim is_permutation(result, paintings)
  claim if have_distinct_ids(paintings) and is_permutation(order, ids_of(paintings)) {
    ids_of(result) == order
  }

  arranged = paintings.sorted_by(painting => order.find(painting.work.id) else order.size)
  prove if have_distinct_ids(paintings) and is_permutation(order, ids_of(paintings)) {
    ids_of(arranged) == order
  } by {
    permutation_map(arranged, paintings, painting => painting.work.id)
    prove ids_of(paintings).all_distinct(id => id)
    permutation_distinct(order, ids_of(paintings), id => id)
    sorts_into(ids_of(arranged), order)
  }

  arranged
}

proof fn sorts_into(ids: [Text], order: [Text]) {
  require is_permutation(ids, order), order.all_distinct(id => id)
  require ids.sorted((a, b) => (order.find(a) else order.size) < (order.find(b) else order.size))
  claim ids == order

  prove every i in 0..order.size { order.find(order[i]) == i }

  permutation_sorted(
    ids,
    order,
    (a, b) => (order.find(a) else order.size) < (order.find(b) else order.size),
  )
}
