// Reads back each screen of a sewn album, and compares it with pages worked out by hand.
import test_tabs { BrowserTab, css }
import server/scenarios
import ./atelier { with_empty_album, with_sewn_album }
import ./main { play }
import ./screens { download, drag, on_pages }

with scenarios, test_tabs

fn counts(tab: BrowserTab) -> List<Text> { tab.texts(css(".extent, .binding")) }

// The marks of one edition, each after the place in the list of the diagram that it's under.
fn marks(tab: BrowserTab, edition: Str) -> List<Text> {
  var found = List<Text>()
  for place in 1..=tab.count(css(".{edition} li")) {
    for mark in tab.texts(css(".{edition} li:nth-of-type({place}) .mark")) {
      found.push("{place}: {mark}")
    }
  }

  found
}

test "the diagrams and the counts follow the binding, and mark each gathering" {
  play(() => {
    atelier = with_sewn_album()
    tab = atelier.open(atelier.reza)
    as_loose = "1 Garden 2 Youth 3 Dervish 4 Hunt 5 Hunt 6 - 7 Lion 8 Colophon"
    expect on_pages(tab) == as_loose
    expect counts(tab)
      == ["4 paintings · 8 pages · 1 blank", "Sewn in gatherings of up to 2 sheets · 1 gathering"]
    expect marks(tab, "english") == ["1: Gathering 1 begins on page 1", "3: Middle of gathering 1"]

    atelier.rebind(:up_to_1)
    tab.reload()
    expect on_pages(tab)
      == "1 Garden 2 Youth 3 Dervish 4 = 5 = 6 Hunt 7 Hunt 8 - 9 Lion 10 = 11 = 12 Colophon"
    expect counts(tab)
      == ["4 paintings · 12 pages · 5 blanks", "Sewn in gatherings of up to 1 sheet · 3 gatherings"]
    expect marks(tab, "english") == [
      "1: Gathering 1 begins on page 1",
      "2: Middle of gathering 1",
      "3: Gathering 2 begins on page 5",
      "4: Middle of gathering 2",
      "5: Gathering 3 begins on page 9",
      "6: Middle of gathering 3",
    ]
    expect marks(tab, "persian") == marks(tab, "english")
    expect tab.count(css(".persian .for-sewing")) == 4

    atelier.rebind(:loose)
    tab.reload()
    expect on_pages(tab) == as_loose and tab.count(css(".mark, .thread")) == 0
    expect counts(tab) == ["4 paintings · 8 pages · 1 blank", "Loose leaves"]
  })
}

test "a gathering's beginning is marked under its first page, in either language" {
  play(() => {
    atelier = with_sewn_album()
    tab = atelier.open(atelier.reza, "?lang={each("en", "fa")}")
    for (edition, side) in [("english", "right"), ("persian", "left")] {
      title_page = tab.bounding_boxes(css(".{edition} .{side}"))[0]
      mark = tab.bounding_box(css(".{edition} .begins"))
      expect (mark.x - title_page.x).abs() < 1.0 and (mark.width - title_page.width).abs() < 1.0
    }
  })
}

test "a painter sees their painting's sewn pages, and leafs past the blank openings" {
  play(() => {
    atelier = with_sewn_album()
    atelier.rebind(:up_to_1)
    tab = atelier.open(atelier.sadiq, "/approvals")
    expect tab.texts(css(".english .folio")) == ["6", "7", "8", "9"]
    expect tab.texts(css(".persian .folio")) == ["۷", "۶", "۹", "۸"]
    expect tab.texts(css(".english .mark"))
      == ["Middle of gathering 2", "Gathering 3 begins on page 9"]

    tab.visit("/albums/{atelier.album_id}/openings/{atelier.painting("Hunt").work.id}")
    expect tab.is_visible("Pages 6 and 7") and tab.texts(css(".english .folio")) == ["6", "7"]
    tab.click("Previous")
    expect tab.is_visible("Pages 2 and 3") and not tab.is_visible("Previous")
    tab.click("Next")
    tab.click("Next")
    expect tab.is_visible("Pages 8 and 9") and not tab.is_visible("Next")
  })
}

test "the preview of a draft order is sewn afresh" {
  play(() => {
    atelier = with_sewn_album()
    tab = atelier.open(atelier.master, "/paintings")
    for title in ["Dervish", "Youth"] { drag(tab, title, "down") }
    expect on_pages(tab) == "1 Garden 2 Hunt 3 Hunt 4 Youth 5 Dervish 6 - 7 Lion 8 Colophon"
    expect marks(tab, "english") == [
      "1: Gathering 1 begins on page 1",
      "2: Middle of gathering 1",
      "3: Gathering 2 begins on page 5",
      "4: Middle of gathering 2",
    ]
  })
}

test "the page list and its spreadsheet have the blanks that sewing adds" {
  play(() => {
    atelier = with_empty_album()
    atelier.rebind(:up_to_4)
    expect on_pages(atelier.open(atelier.reza)) == "1 Garden 2 = 3 = 4 Colophon"

    atelier.add("Hunt", atelier.sadiq_id, :two_pages)
    atelier.add("Feast", atelier.reza_id, :two_pages)
    tab = atelier.open(atelier.reza, "/pages")
    lines = download(tab).lines()
    expect lines[1..] == [
      "1,Right,Title page,Left,Title page",
      "2,Left,Left half of Hunt · Sadiq,Right,Right half of Hunt · Sadiq",
      "3,Right,Right half of Hunt · Sadiq,Left,Left half of Hunt · Sadiq",
      "4,Left,Blank,Right,Blank",
      "5,Right,Blank,Left,Blank",
      "6,Left,Left half of Feast · Reza,Right,Right half of Feast · Reza",
      "7,Right,Right half of Feast · Reza,Left,Left half of Feast · Reza",
      "8,Left,Colophon,Right,Colophon",
    ]
    expect tab.texts(css("tbody td")).chunks(5).map(cells => cells.join(",")) == lines[1..]
  })
}
