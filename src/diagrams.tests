// Reads back the diagrams of both editions, and compares them with pages worked out by hand.
import calls { Edit }
import test_tabs { BrowserTab, css }
import server/scenarios
import ../share/bilingual { Bilingual }
import ./account
import ./atelier { with_empty_album, with_five_paintings }
import ./main { play }
import ./screens { download, wording }
import ./users { promoting }

with scenarios, test_tabs

test "the English edition is numbered from the left, and the Persian from the right" {
  play(() => {
    atelier = with_five_paintings()
    tab = atelier.open(atelier.reza)
    expect tab.texts(css(".extent")) == ["5 paintings · 10 pages · 2 blanks"]
    expect tab.texts(css(".english .left .folio")) == ["2", "4", "6", "8", "10"]
    expect tab.texts(css(".english .right .folio")) == ["1", "3", "5", "7", "9"]
    expect tab.texts(css(".persian .right .folio")) == ["۲", "۴", "۶", "۸", "۱۰"]
    expect tab.texts(css(".persian .left .folio")) == ["۱", "۳", "۵", "۷", "۹"]
  })
}

test "each edition's arrow points the way that it's read" {
  play(() => {
    atelier = with_empty_album()
    tab = atelier.open(atelier.reza, "?lang={each("en", "fa")}")

    // The shaft runs from x = 2 to x = 22, and the head is drawn with a line to one of its ends.
    expect tab.attribute(css(".english .heading path"), "d")?.contains("L22 12") == true
    expect tab.attribute(css(".persian .heading path"), "d")?.contains("L2 12") == true
  })
}

test "single pages change sides between the editions, and halves stay where they are" {
  play(() => {
    atelier = with_five_paintings()
    tab = atelier.open(atelier.reza)
    expect tab.texts(css(".english .left .title")) == ["Rose", "Hunt", "Colophon"]
    expect tab.texts(css(".english .right .title")) == ["Garden", "Lion", "Youth", "Hunt", "Owl"]
    expect tab.texts(css(".persian .right .title")) == ["Rose", "Hunt", "انجامه"]
    expect tab.texts(css(".persian .left .title")) == ["گلشن", "Lion", "Youth", "Hunt", "Owl"]
    expect tab.texts(css(".english .right .credit")) == ["Sadiq", "Reza", "Sadiq", "Reza"]
    expect tab.count(css(".english .left .blank")) == 2
      and tab.count(css(".persian .right .blank")) == 2
    expect tab.texts(css(".left .half")) == ["Left half", "Left half"]
    expect tab.texts(css(".right .half")) == ["Right half", "Right half"]
  })
}

// A mirror leaves a picture's box where it was, so this looks at what's drawn inside it. A scene
// doesn't load uploads, and test/pictures_on_screen.py looks at those.
test "a two-page sketch has its sun on the left and its pavilion on the right, on every screen" {
  set_time_limit(2m)
  play(() => {
    atelier = with_empty_album()
    atelier.add("Hunt", atelier.sadiq_id, :two_pages)
    atelier.master.send(promoting(atelier.master, "sadiq"))
    is_sewn = each(false, true)
    if is_sewn { atelier.rebind(:up_to_2) }
    tab = atelier.open(atelier.sadiq, "?lang={each("en", "fa")}")
    opening = "/openings/{atelier.painting("Hunt").work.id}"
    for screen in ["", "/paintings", "/approvals", opening, "/sheets"] {
      if screen == "/sheets" and not is_sewn { continue }
      tab.visit("/albums/{atelier.album_id}{screen}")
      for edition in ["english", "persian"] {
        (left, right) = (".{edition} .left .plate", ".{edition} .right .plate")
        expect tab.bounding_box(css(left)).x < tab.bounding_box(css(right)).x
        expect is_in_frame(tab, left, "sun") and not is_in_frame(tab, left, "pavilion")
        expect is_in_frame(tab, right, "pavilion") and not is_in_frame(tab, right, "sun")
      }
    }
  })
}

fn is_in_frame(tab: BrowserTab, plate: Str, landmark: Str) -> Bool {
  frame = tab.bounding_box(css("{plate} .frame"))
  drawn = tab.bounding_box(css("{plate} .{landmark}"))
  frame.x < drawn.x + drawn.width / 2.0 < frame.x + frame.width
}

test "an album with no paintings has a title page and a colophon" {
  play(() => {
    atelier = with_empty_album()
    tab = atelier.open(atelier.reza)
    expect tab.texts(css(".extent")) == ["No paintings · 2 pages · no blanks"]
    expect tab.texts(css(".english .title")) == ["Garden", "Colophon"]
  })
}

test "each edition prints titles and painters' names in its own language, whatever the app's" {
  play(() => {
    atelier = with_empty_album()
    atelier.add("Rose", atelier.reza_id, :one_page)
    _ = atelier.master.send(atelier.updating("Rose", (edit it) => it.title.persian = "گل"))
    name = Bilingual { english: "Reza" }
    _ = atelier.reza.send(Server.account.rename(Edit.of(name, Bilingual {
      ..name,
      persian: "رضا",
    })))

    tab = atelier.open(atelier.sadiq, "?lang={each("en", "fa")}")
    expect tab.texts(css(".english .plate bdi")) == ["Rose", "Reza"]
    expect tab.texts(css(".persian .plate bdi")) == ["گل", "رضا"]

    tab.visit("/albums/{atelier.album_id}/pages")
    third_page = wording(tab, css("tbody td"))[10..15]
    expect third_page[2] == "Rose · Reza" and third_page[4] == "گل · رضا"
  })
}

test "the printer's list has each page's side and contents in both editions" {
  play(() => {
    atelier = with_five_paintings()
    _ = atelier.master.send(atelier.updating("Hunt", (edit it) => it.title = Bilingual {
      english: "Hunt",
      persian: "شکار",
    }))

    tab = atelier.open(atelier.master, "/pages")
    draft = download(tab)
    expect draft.name == "draft-pages.csv"
    expect tab.has_text(css("main"), "This is a draft.")
      and not tab.has_text(css("main"), "ready for")
    lines = draft.lines()
    expect lines[1..] == [
      "1,Right,Title page,Left,Title page",
      "2,Left,Rose · Reza,Right,Rose · Reza",
      "3,Right,Lion · Sadiq,Left,Lion · Sadiq",
      "4,Left,Blank,Right,Blank",
      "5,Right,Youth · Reza,Left,Youth · Reza",
      "6,Left,Left half of Hunt · Sadiq,Right,Right half of شکار · Sadiq",
      "7,Right,Right half of Hunt · Sadiq,Left,Left half of شکار · Sadiq",
      "8,Left,Blank,Right,Blank",
      "9,Right,Owl · Reza,Left,Owl · Reza",
      "10,Left,Colophon,Right,Colophon",
    ]
    expect wording(tab, css("tbody td")).chunks(5).map(cells => cells.join(",")) == lines[1..]

    atelier.approve_all()
    atelier.master.send(atelier.releasing())
    tab.reload()
    expect download(tab).name == "released-pages.csv"
    expect tab.has_text(css("main"), "ready for the printer")
      and not tab.has_text(css("main"), "draft")
  })
}
