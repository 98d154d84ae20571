// A painting, as the master lists it.
import ./bilingual { Bilingual }

// What a painting is, wherever it's put.
pub data Work { id: Text, title: Bilingual, painter_id: Text }

// How much of the album a painting takes. One that has its `own_opening` is on one page, and the
// master wants nothing opposite it.
pub type Span = one_page | own_opening | two_pages

pub data Painting { work: Work, span: Span }
