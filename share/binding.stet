// How an album's pages are held together.

// A sewn album is in gatherings of nested sheets, and `max_sheets` is the thickest that one may be.
pub table Binding | max_sheets: Size? {
  loose           | none
  up_to_1         | 1
  up_to_2         | 2
  up_to_3         | 3
  up_to_4         | 4
}
