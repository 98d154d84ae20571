// What goes on each page of both editions, in words, for the printer.
import fields
import messages
import extra/data_table
import ../../share/editions { Edition, Face, book }
import ../../share/painting { Work }
import ../../src/albums { Plan }
import ./language { in_sentence, raw }

pub data PageRow {
  number: Int,
  english_side: Text,
  english: Text,
  persian_side: Text,
  persian: Text,
}

pub PageRow is fields.Fields

// A spreadsheet has each title and name just as it's saved.
pub type Medium = screen | spreadsheet

pub fn page_rows(plan: Plan, medium: Medium) -> List<PageRow> {
  (english, persian) = (pages_of(plan, :english, medium), pages_of(plan, :persian, medium))
  List.filled_by(english.size, i => PageRow {
    number: english[i].number,
    english_side: english[i].side,
    english: english[i].contents,
    persian_side: persian[i].side,
    persian: persian[i].contents,
  })
}

data ListedPage { number: Int, side: Text, contents: Text }

// These are in the order of their numbers.
fn pages_of(plan: Plan, edition: Edition, medium: Medium) -> List<ListedPage> {
  var pages = List<ListedPage>()
  for spread in book(plan.paintings, plan.binding, plan.lone_page, edition) {
    for (page, side) in [(spread.left, say(:left)), (spread.right, say(:right))] {
      contents = describe(plan, page.face, edition, medium) else continue
      pages.push(ListedPage { number: page.number, side, contents })
    }
  }

  pages.sorted_by(page => page.number)
}

// The inside of a cover isn't a page, so it gets none.
pub fn describe(plan: Plan, face: Face, edition: Edition, medium: Medium) -> Text? {
  match face {
    :inside_cover => none
    :title_page => say(:title_page)
    :colophon => say(:colophon)
    :blank | :sewing_blank => say(:blank)
    :whole(painting) => caption(plan, painting.work, edition, medium)
    :left_half(painting) => say(:left_half(caption(plan, painting.work, edition, medium)))
    :right_half(painting) => say(:right_half(caption(plan, painting.work, edition, medium)))
  }
}

fn caption(plan: Plan, work: Work, edition: Edition, medium: Medium) -> Text {
  painter = plan.painters.get(work.painter_id) else panic("a plan names each of its painters")
  (title, name) = (raw(work.title, edition), raw(painter, edition))
  if medium is :screen { "{in_sentence(title)} · {in_sentence(name)}" } else { "{title} · {name}" }
}

pub fn columns() -> List<data_table.Column> {
  [
    data_table.column("number", say(:page), sortable: false, width: 72),
    data_table.column("english_side", say(:english_side), sortable: false, width: 140),
    data_table.column("english", say(:english), sortable: false, cell_class: "wrap"),
    data_table.column("persian_side", say(:persian_side), sortable: false, width: 140),
    data_table.column("persian", say(:persian), sortable: false, cell_class: "wrap"),
  ]
}

// The headings come first.
pub fn page_cells(rows: [PageRow]) -> List<List<Text>> {
  var cells: List<List<Text>> = [columns().map(column => column.label)]
  for row in rows {
    cells.push(["{row.number}", row.english_side, row.english, row.persian_side, row.persian])
  }

  cells
}

table Say                   | text: Literal? {
  page                      | `Page`
  english_side              | `Side in English`
  english                   | `English edition`
  persian_side              | `Side in Persian`
  persian                   | `Persian edition`
  left                      | `Left`
  right                     | `Right`
  title_page                | `Title page`
  colophon                  | `Colophon`
  blank                     | `Blank`
  left_half(caption: Text)  | `Left half of {caption}`
  right_half(caption: Text) | `Right half of {caption}`
}

Say is translated
