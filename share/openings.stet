// Groups paintings into openings, which are the pairs of pages that face each other. This is the
// same for both editions. editions.stet then says which page is on which side.
import ./painting { Painting }

// A pair is in reading order.
pub type Opening = pair(Painting, Painting) | beside_blank(Painting) | across(Painting)

pub fn lay_out(paintings: [Painting]) -> List<Opening> {
  // Every painting is there once, in the master's order.
  claim result.flat_map(opening => opening.paintings()) == paintings
  claim every opening in result { opening.suits_its_paintings() }
  claim every painting in paintings {
    if painting.span is :two_pages { result.has(:across(painting)) }
  }

  // A page is blank only if the next painting couldn't have gone on it.
  claim every i in 1..result.size { not wastes_a_page(result[i - 1], result[i].first()) }

  var openings = List<Opening>(), at = 0
  while at < paintings.size {
    opening = opening_for(paintings[at], paintings.get(at + 1))
    at += if opening is :pair(_, _) { 2 } else { 1 }
    openings.push(opening)
  }

  openings
}

fn opening_for(painting: Painting, next: Painting?) -> Opening {
  match (painting.span, next) {
    (:two_pages, _) => :across(painting)
    (:one_page, some(neighbor)) if neighbor.span is :one_page => :pair(painting, neighbor)
    else => :beside_blank(painting)
  }
}

pub fn Opening.paintings(self) -> List<Painting> {
  match self {
    :pair(first, second) => [first, second]
    :beside_blank(painting) | :across(painting) => [painting]
  }
}

pub fn Opening.first(self) -> Painting {
  match self {
    :pair(painting, _) | :beside_blank(painting) | :across(painting) => painting
  }
}

pub spec fn Opening.suits_its_paintings(self) -> Bool {
  match self {
    :pair(first, second) => first.span is :one_page and second.span is :one_page
    :beside_blank(painting) => painting.span is not :two_pages
    :across(painting) => painting.span is :two_pages
  }
}

spec fn wastes_a_page(opening: Opening, next: Painting) -> Bool {
  opening is :beside_blank(painting) and painting.span is :one_page and next.span is :one_page
}
