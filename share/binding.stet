// How an album's pages are held together.

// How many sheets are nested in a gathering.
pub type Thickness = Int where 1 <= it <= 4

// A sewn album is in gatherings of nested sheets, and `max_sheets` is the thickest that one may be.
pub table Binding | max_sheets: Thickness? {
  loose           | none
  up_to_1         | 1
  up_to_2         | 2
  up_to_3         | 3
  up_to_4         | 4
}
