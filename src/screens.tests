// How scenes work the screens, and read them back.
import csv
import test_tabs { BrowserTab, css }

pub fn sign_in_by_form(tab: BrowserTab, name: Str, password: Str) {
  tab.type("Email", "{name}@example.com")
  tab.type("Password", password)
  tab.click("Sign in")
}

// A painter, as the painting forms offer them.
pub fn option_for(painter: Str) -> Text { "{painter} · {painter.lower_ascii()}@example.com" }

pub fn add_by_form(tab: BrowserTab, title: Str, painter: Str, size: Str) {
  tab.type("Title in English", title)
  tab.type("Painter", option_for(painter))
  tab.type("Takes up", size)
  tab.click("Add painting")
}

// `steps` has "up" or "down" for each place that the painting is moved by.
pub fn drag(tab: BrowserTab, title: Str, steps: Str) {
  tab.press_in("Move {title}", "space")
  for step in steps.words() { tab.press(step) }
  tab.press("space")
}

// The titles in the master's list, with a space between each two.
pub fn listed(tab: BrowserTab) -> Text { tab.texts(css(".painting-row strong")).join(" ") }

// The same as `texts`, without the invisible pair that keeps a title or a name whole.
pub fn wording(tab: BrowserTab, target: Str) -> List<Text> {
  tab.texts(target)
    .map(it => it.replace("\u{2066}", "").replace("\u{2067}", "").replace("\u{2069}", ""))
}

// The number and the contents of each page, in the order that they're drawn. A blank is -, and one
// that was added for sewing is =.
pub fn on_pages(tab: BrowserTab, edition: Str = "english") -> Text {
  blank = if tab.attribute(css("html"), "lang") == "fa" { "سفید" } else { "Blank" }
  numbers = tab.texts(css(".{edition} .folio"))
  contents = tab.texts(css(".{edition} :is(.title, .blank)")).map(text => {
    if text == blank { "-" } else { text.replace("Blank, added for sewing", "=") }
  })

  expect numbers.size == contents.size
  List.filled_by(numbers.size, i => "{numbers[i]} {contents[i]}").join(" ")
}

// Measures, in a real browser, that each page's frame shows its own side of a two-page picture.
pub fn has_halves_in_place(tab: BrowserTab, edition: Str) -> Bool {
  [left, left_picture, right, right_picture] = [
    ".left .frame", ".left img", ".right .frame", ".right img",
  ].map(part => tab.bounding_box(css(".{edition} {part}"))) else return false
  gutter = right.x
  is_near(left.x + left.width, gutter)
    and is_near(left_picture.x + left_picture.width / 2.0, gutter)
    and is_near(right_picture.x + right_picture.width / 2.0, gutter)
}

// A line is drawn down the gutter, which takes a pixel.
fn is_near(x: F64, other: F64) -> Bool { (x - other).abs() < 2.0 }

pub data Spreadsheet { name: Text, text: Text }

// The headings come first, without the byte-order mark.
pub fn Spreadsheet.lines(self) -> List<Text> { @text.lines().map(line => Text(line)) }

// The same, read as CSV into its cells.
pub fn Spreadsheet.rows(self) -> List<List<Text>> { csv.rows(@text, ',') }

pub fn download(tab: BrowserTab, button: Str = "Download a spreadsheet") -> Spreadsheet {
  earlier_count = tab.downloads().size
  tab.click(button)
  [file] = tab.downloads()[earlier_count..] else panic("a press should download one file")
  Spreadsheet { name: file.name, text: file.text() }
}
