// Reads back the Sheets screen and its spreadsheet, and compares them with sheets worked out by
// hand.
import test_tabs { BrowserTab, css }
import server/scenarios { kill, start }
import ./atelier { with_empty_album, with_five_paintings, with_paintings, with_sewn_album }
import ./main { play }
import ./screens { download, drag }

with scenarios, test_tabs

// Each side that's drawn, as its left page's number and its right's.
fn sides(tab: BrowserTab, edition: Str) -> Text {
  (left, right) =
    (tab.texts(css(".{edition} .left .folio")), tab.texts(css(".{edition} .right .folio")))
  List.filled_by(left.size, i => "{left[i]}|{right[i]}").join(" ")
}

const spreadsheet: List<Text> = [
  "Edition,Gathering,Sheet,Side,Left page,Left contents,Right page,Right contents",
  "English edition,1,1,Outside,8,Colophon,1,Title page",
  "English edition,1,1,Inside,2,Youth · Reza,7,Lion · Sadiq",
  "English edition,1,2,Outside,6,Blank,3,Dervish · Reza",
  "English edition,1,2,Inside,4,Left half of Hunt · Sadiq,5,Right half of Hunt · Sadiq",
  "Persian edition,1,1,Outside,1,Title page,8,Colophon",
  "Persian edition,1,1,Inside,7,Lion · Sadiq,2,Youth · Reza",
  "Persian edition,1,2,Outside,3,Dervish · Reza,6,Blank",
  "Persian edition,1,2,Inside,5,Left half of Hunt · Sadiq,4,Right half of Hunt · Sadiq",
]

test "a painter sees both sides of each sheet, with the same pages on the left in either language" {
  play(() => {
    atelier = with_sewn_album()
    tab = atelier.open(atelier.reza, "/sheets?lang={each("en", "fa")}")
    expect sides(tab, "english") == "8|1 2|7 6|3 4|5"
    expect sides(tab, "persian") == "۱|۸ ۷|۲ ۳|۶ ۵|۴"
    expect tab.texts(css(".english .left .title")) == ["Colophon", "Youth", "Hunt"]
    expect tab.texts(css(".english .right .title")) == ["Garden", "Lion", "Dervish", "Hunt"]
    expect tab.texts(css(".persian .left .title")) == ["گلشن", "Lion", "Dervish", "Hunt"]
    expect tab.texts(css(".persian .right .title")) == ["انجامه", "Youth", "Hunt"]
    expect tab.count(css(".left .part-left")) == 2 and tab.count(css(".right .part-right")) == 2
    (left, right) = (tab.bounding_boxes(css(".page.left")), tab.bounding_boxes(css(".page.right")))
    for i in 0..8 { expect left[i].x < right[i].x }
  })
}

test "the sheets are a draft until the release, and then outlast a restart" {
  play(() => {
    atelier = with_sewn_album()
    tab = atelier.open(atelier.reza)
    tab.click("Sheets")
    expect tab.has_text(css("main"), "This is a draft.")
    draft = download(tab)
    expect draft.name == "draft-sheets.csv" and draft.lines() == spreadsheet
    expect draft.text.starts_with("\u{feff}")

    atelier.approve_all()
    atelier.master.send(atelier.releasing())
    kill()
    start([])
    tab.reload()
    expect tab.has_text(css("main"), "ready for the printer")
      and not tab.has_text(css("main"), "draft")
    released = download(tab)
    expect released.name == "released-sheets.csv" and released.lines() == spreadsheet
  })
}

test "in Persian, the spreadsheet has each page and each half on the same side" {
  play(() => {
    atelier = with_sewn_album()
    _ = atelier.master.send(atelier.updating("Hunt", (edit it) => it.title.persian = "شکار"))
    lines = download(atelier.open(atelier.reza, "/sheets?lang=fa"), "دریافت جدول").lines()
    expect [0, 1, 4, 5, 8].map(row => lines[row]) == [
      "نسخه,جزوه,ورق,رو,صفحهٔ چپ,محتوای چپ,صفحهٔ راست,محتوای راست",
      "نسخهٔ انگلیسی,1,1,بیرون,8,انجامه,1,صفحهٔ عنوان",
      "نسخهٔ انگلیسی,1,2,درون,4,نیمهٔ چپ Hunt · Sadiq,5,نیمهٔ راست Hunt · Sadiq",
      "نسخهٔ فارسی,1,1,بیرون,1,صفحهٔ عنوان,8,انجامه",
      "نسخهٔ فارسی,1,2,درون,5,نیمهٔ چپ شکار · Sadiq,4,نیمهٔ راست شکار · Sadiq",
    ]
  })
}

test "gatherings are numbered from the front, and each one's sheets from the outermost" {
  play(() => {
    atelier = with_empty_album()
    for number in 1..=20 { atelier.add("No. {number}", atelier.reza_id, :one_page) }
    atelier.rebind(:up_to_4)
    tab = atelier.open(atelier.sadiq, "/sheets")
    second = "english .gathering + .gathering"
    expect tab.texts(css("h3")) == ["Gathering 1", "Gathering 2", "Gathering 1", "Gathering 2"]
    expect sides(tab, second) == "24|17 18|23 22|19 20|21"
    expect tab.texts(css(".{second} figcaption"))
      == ["Sheet 1 · Outside", "Sheet 1 · Inside", "Sheet 2 · Outside", "Sheet 2 · Inside"]
    expect download(tab).lines()[8..14] == [
      "English edition,1,4,Inside,8,No. 7 · Reza,9,No. 8 · Reza",
      "English edition,2,1,Outside,24,Colophon,17,No. 16 · Reza",
      "English edition,2,1,Inside,18,No. 17 · Reza,23,Blank",
      "English edition,2,2,Outside,22,Blank,19,No. 18 · Reza",
      "English edition,2,2,Inside,20,No. 19 · Reza,21,No. 20 · Reza",
      "Persian edition,1,1,Outside,1,Title page,16,No. 15 · Reza",
    ]
  })
}

test "in both spreadsheets, a title is one cell whatever it has in it, and is never a formula" {
  play(() => {
    atelier = with_paintings([`Rose, "the Red"`, "=1+1"])
    atelier.rebind(:up_to_1)
    (rose, sum) = (`Rose, "the Red" · Reza`, "'=1+1 · Reza")
    tab = atelier.open(atelier.master, "/sheets")
    expect download(tab).rows()[2] == ["English edition", "1", "1", "Inside", "2", rose, "3", sum]

    tab.click("Page list")
    expect download(tab).rows()[2..4].map(row => row[..3].join("|"))
      == ["2|Left|{rose}", "3|Right|{sum}"]
    expect tab.texts(css("tbody td")).chunks(5).map(cells => cells[2])[1..3]
      == [rose, "=1+1 · Reza"]
  })
}

test "a draft order changes the sheets only once it's saved" {
  play(() => {
    atelier = with_sewn_album()
    office = atelier.open(atelier.master, "/paintings")
    for title in ["Dervish", "Youth"] { drag(office, title, "down") }
    tab = atelier.open(atelier.master, "/sheets")
    expect download(tab).lines() == spreadsheet

    office.click("Save order")
    tab.reload()
    expect sides(tab, "english") == "4|1 2|3 8|5 6|7"
  })
}

test "loose leaves have no sheets, and nothing to download" {
  play(() => {
    atelier = with_five_paintings()
    tab = atelier.open(atelier.reza, "/sheets")
    expect tab.is_visible("This album is loose leaves, so it has no sheets.")
    expect tab.count(css(".spread, main button")) == 0
  })
}
