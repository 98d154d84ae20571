// What goes on each page of both editions, in words, for the printer.
import fields
import messages
import extra/data_table
import ../../share/bilingual { Bilingual }
import ../../share/editions { Edition, Face, book }
import ../../share/painting { Work }
import ../../src/albums { Plan }
import ./language { drawable, raw }

pub data PageRow {
  number: Int,
  english_side: Text,
  english: Text,
  persian_side: Text,
  persian: Text,
}

pub PageRow is fields.Fields

// For the screen.
pub fn page_rows(plan: Plan) -> List<PageRow> { rows_with(plan, drawable_contents) }

// For the spreadsheet, with the headings first.
pub fn page_cells(plan: Plan) -> List<List<Text>> {
  var cells: List<List<Text>> = [columns().map(column => column.label)]
  for row in rows_with(plan, raw_contents) {
    cells.push(["{row.number}", row.english_side, row.english, row.persian_side, row.persian])
  }

  cells
}

fn rows_with(plan: Plan, contents: fn(Plan, Face, Edition) -> Text) -> List<PageRow> {
  (english, persian) = (pages_of(plan, :english), pages_of(plan, :persian))
  List.filled_by(english.size, i => PageRow {
    number: english[i].number,
    english_side: english[i].side,
    english: contents(plan, english[i].face, :english),
    persian_side: persian[i].side,
    persian: contents(plan, persian[i].face, :persian),
  })
}

data ListedPage { number: Int, side: Text, face: Face }

// These are in the order of their numbers.
fn pages_of(plan: Plan, edition: Edition) -> List<ListedPage> {
  var pages = List<ListedPage>()
  for spread in book(plan.paintings, plan.binding, plan.lone_page, edition) {
    for (page, side) in [(spread.left, say(:left)), (spread.right, say(:right))] {
      if page.face is :inside_cover { continue }
      pages.push(ListedPage { number: page.number, side, face: page.face })
    }
  }

  pages.sorted_by(page => page.number)
}

fn drawable_contents(plan: Plan, face: Face, edition: Edition) -> Text {
  describe(
    face,
    work => "{drawable(work.title, edition)} · {drawable(credit(plan, work), edition)}",
  )
}

// A spreadsheet has each title and name just as it's saved.
pub fn raw_contents(plan: Plan, face: Face, edition: Edition) -> Text {
  describe(face, work => "{raw(work.title, edition)} · {raw(credit(plan, work), edition)}")
}

fn describe(face: Face, caption: fn(Work) -> Text) -> Text {
  match face {
    :inside_cover => panic("the inside of a cover isn't a page")
    :title_page => say(:title_page)
    :colophon => say(:colophon)
    :blank | :sewing_blank => say(:blank)
    :whole(painting) => caption(painting.work)
    :left_half(painting) => say(:left_half(caption(painting.work)))
    :right_half(painting) => say(:right_half(caption(painting.work)))
  }
}

fn credit(plan: Plan, work: Work) -> Bilingual {
  plan.painters.get(work.painter_id) else panic("a plan names each of its painters")
}

pub fn columns() -> List<data_table.Column> {
  [
    data_table.column("number", say(:page), sortable: false, width: 72),
    data_table.column("english_side", say(:english_side), sortable: false, width: 140),
    data_table.column("english", say(:english), sortable: false, cell_class: "wrap"),
    data_table.column("persian_side", say(:persian_side), sortable: false, width: 140),
    data_table.column("persian", say(:persian), sortable: false, cell_class: "wrap"),
  ]
}

table Say                   | text: Literal? {
  page                      | `Page`
  english_side              | `Side in English`
  english                   | `English edition`
  persian_side              | `Side in Persian`
  persian                   | `Persian edition`
  left                      | `Left`
  right                     | `Right`
  title_page                | `Title page`
  colophon                  | `Colophon`
  blank                     | `Blank`
  left_half(caption: Text)  | `Left half of {caption}`
  right_half(caption: Text) | `Right half of {caption}`
}

Say is translated
