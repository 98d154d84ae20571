// What the master types for a painting, and the painting that's made of it. The server saves that,
// and the page warns of it beforehand, so both have to get it from here.
import ./bilingual { Bilingual }
import ./painting { Painting, Span, Work }

pub data Details { title: Bilingual, painter_id: Text, span: Span = :one_page }

pub fn details_of(painting: Painting) -> Details {
  Details { title: painting.work.title, painter_id: painting.work.painter_id, span: painting.span }
}

// This fails if the title isn't accepted.
pub fn Details.to_painting(self, id: Str) -> Painting {
  title = @title.accepted("title.english")
  Painting { work: Work { id, title, painter_id: @painter_id }, span: @span }
}

// An edit keeps the painting's id and its picture.
pub fn Details.applied_to(self, painting: Painting) -> Painting {
  var edited = @to_painting(painting.work.id)
  edited.work.picture_id = painting.work.picture_id
  edited
}
