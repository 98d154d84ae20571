// A painting that faces a blank is on the odd page. src/sheets.tests has one on its sheet, and
// src/old_data.tests has the albums that were saved when it was on the even page.
import calls { Seen }
import test_tabs { css }
import server/scenarios { kill, start }
import ./albums { Contents }
import ./atelier { Atelier, with_empty_album, with_sewn_album }
import ./main { play }
import ./screens { add_by_form, download, drag, on_pages }

with scenarios, test_tabs

fn with_orchard() -> Atelier {
  atelier = with_empty_album()
  for title in ["Youth", "Nightingale", "Dervish"] {
    atelier.add(title, atelier.reza_id, :one_page)
  }

  atelier.add("Hunt", atelier.sadiq_id, :two_pages)
  atelier.add("Lion", atelier.sadiq_id, :one_page)
  atelier
}

test "a lone painting is on the right in English and on the left in Persian, in either language" {
  play(() => {
    atelier = with_orchard()
    tab = atelier.open(atelier.reza, "?lang={each("en", "fa")}")
    expect on_pages(tab)
      == "1 Garden 2 Youth 3 Nightingale 4 - 5 Dervish 6 Hunt 7 Hunt 8 - 9 Lion 10 Colophon"
    expect on_pages(tab, "persian")
      == "۱ گلشن ۳ Nightingale ۲ Youth ۵ Dervish ۴ - ۷ Hunt ۶ Hunt ۹ Lion ۸ - ۱۰ انجامه"

    tab.visit("/albums/{atelier.album_id}/approvals")
    expect on_pages(tab).ends_with("4 - 5 Dervish")
    expect on_pages(tab, "persian").ends_with("۵ Dervish ۴ -")

    tab.visit("/albums/{atelier.album_id}/openings/{atelier.painting("Dervish").work.id}")
    expect on_pages(tab) == "4 - 5 Dervish" and on_pages(tab, "persian") == "۵ Dervish ۴ -"
    expect tab.bounding_box(css(".english .blank")).x < tab.bounding_box(css(".english .plate")).x
    expect tab.bounding_box(css(".persian .plate")).x < tab.bounding_box(css(".persian .blank")).x
  })
}

test "the page list has it on the odd page, and so does a release, even after a restart" {
  play(() => {
    atelier = with_orchard()
    tab = atelier.open(atelier.master, "/pages")
    expect tab.texts(css(".extent")) == ["5 paintings · 10 pages · 2 blanks"]
    lines = download(tab).lines()
    expect lines[4..] == [
      "4,Left,Blank,Right,Blank",
      "5,Right,Dervish · Reza,Left,Dervish · Reza",
      "6,Left,Left half of Hunt · Sadiq,Right,Right half of Hunt · Sadiq",
      "7,Right,Right half of Hunt · Sadiq,Left,Left half of Hunt · Sadiq",
      "8,Left,Blank,Right,Blank",
      "9,Right,Lion · Sadiq,Left,Lion · Sadiq",
      "10,Left,Colophon,Right,Colophon",
    ]
    expect tab.texts(css("tbody td")).chunks(5).map(cells => cells.join(",")) == lines[1..]

    atelier.approve_all()
    atelier.master.send(atelier.releasing())
    kill()
    start([])
    tab.reload()
    released = download(tab)
    expect released.name == "released-pages.csv" and released.lines() == lines

    tab.visit("/albums/{atelier.album_id}/pages?lang=fa")
    expect download(tab, "دریافت جدول").lines()[4..6]
      == ["4,چپ,سفید,راست,سفید", "5,راست,Dervish · Reza,چپ,Dervish · Reza"]
  })
}

test "so does the preview of a draft order" {
  play(() => {
    atelier = with_orchard()
    tab = atelier.open(atelier.master, "/paintings")
    drag(tab, "Hunt", "up up")
    expect on_pages(tab)
      == "1 Garden 2 - 3 Youth 4 Hunt 5 Hunt 6 Nightingale 7 Dervish 8 - 9 Lion 10 Colophon"
  })
}

test "a lone painting that's given a neighbor goes to the even page, and is asked about again" {
  play(() => {
    atelier = with_orchard()
    atelier.approve_all()
    tab = atelier.open(atelier.master, "/paintings")
    add_by_form(tab, "Iris", "Reza", "One page")
    expect tab.is_visible("1 painting will have to be approved again: “Lion”.")
    tab.click("Go ahead")
    expect on_pages(tab).ends_with("4 - 5 Dervish 6 Hunt 7 Hunt 8 Lion 9 Iris 10 Colophon")
    expect atelier.standing("Lion").status == :asked_again(:blank)
    expect atelier.approved() == "Youth Nightingale Dervish Hunt"
  })
}

test "a painting with an opening to itself is on the odd page too" {
  play(() => {
    atelier = with_empty_album()
    atelier.add("Shah", atelier.reza_id, :own_opening)
    atelier.add("Iris", atelier.reza_id, :one_page)
    tab = atelier.open(atelier.reza)
    expect on_pages(tab) == "1 Garden 2 - 3 Shah 4 - 5 Iris 6 Colophon"
    expect tab.texts(css(".english li:last-child :is(.title, .folio)")) == ["Colophon", "6"]
  })
}

test "in a sewn album, its blank isn't one that was added, and it may begin a gathering" {
  play(() => {
    atelier = with_sewn_album()
    tab = atelier.open(atelier.reza)
    expect on_pages(tab) == "1 Garden 2 Youth 3 Dervish 4 Hunt 5 Hunt 6 - 7 Lion 8 Colophon"

    atelier.rebind(:up_to_1)
    tab.reload()
    expect on_pages(tab)
      == "1 Garden 2 Youth 3 Dervish 4 = 5 = 6 Hunt 7 Hunt 8 - 9 Lion 10 = 11 = 12 Colophon"
    expect tab.texts(css(".extent")) == ["4 paintings · 12 pages · 5 blanks"]
    tab.click("Sheets")
    expect download(tab).lines().filter(line => line.contains("Lion")) == [
      "English edition,3,1,Outside,12,Colophon,9,Lion · Sadiq",
      "Persian edition,3,1,Outside,9,Lion · Sadiq,12,Colophon",
    ]
  })
}

test "a tab from before lone paintings moved can't release pages that it doesn't show" {
  play(() => {
    atelier = with_orchard()
    atelier.approve_all()
    Contents { id, title, paintings, painters, binding, .. } = atelier.contents().value
    seen = Seen.of(Contents { id, title, paintings, painters, binding })
    expect atelier.master.send(Server.albums.release(seen)) fails e
      and e.code == "changed_elsewhere"
  })
}
