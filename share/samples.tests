// The lists of paintings that the tests of the layout begin with.
import ./bilingual { Bilingual }
import ./painting { Painting, Span, Work }

// The paintings are called A, B, C and so on.
pub fn paintings_with(spans: [Span]) -> List<Painting> {
  List.filled_by(spans.size, i => {
    id: Text = "{Char(u8(65 + i % 26))}"
    work = Work { id, title: Bilingual { english: id }, painter_id: "reza" }
    Painting { work, span: spans[i] }
  })
}

// In `shape`, 1 is a one-page painting, 2 a two-page one, and O one with an opening to itself.
pub fn paintings_shaped(shape: Str) -> List<Painting> {
  paintings_with(shape.bytes.map(letter => match letter {
    '1' => Span.one_page
    '2' => :two_pages
    else => :own_opening
  }))
}
