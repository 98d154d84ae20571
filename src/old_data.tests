// These scenes start on stores that earlier builds wrote.
import test_tabs { css }
import server/scenarios
import ./account
import ./albums { Plan }
import ./old_stores {
  play_before_bindings, play_before_blank_check, play_before_odd_pages, play_on_old_data,
}
import ./screens { download, on_pages }
import ./users { enabling, renaming, signed_in }

with scenarios, test_tabs

test "two painters who share a name can approve, and their album keeps its history and is released" {
  play_on_old_data(atelier => {
    atelier.approve_all()
    atelier.master.send(atelier.releasing())
    expect atelier.plan().painters.values().map(name => name.english) == ["Reza", "Reza"]
    expect atelier.open(atelier.sadiq, "/history").texts(css(".deed")) == [
      "The master released both editions.",
      "Reza approved “Lion”.",
      "Reza approved “Rose”.",
      "Reza asked for a change to “Rose”.",
      "The master edited “Lion”.",
      "The master added “Lion”.",
      "The master added “Rose”.",
      "The master began the album “Garden”.",
    ]
  })
}

test "an entry that was saved with no name follows its author's, and a new one doesn't" {
  play_on_old_data(atelier => {
    atelier.reza.send(atelier.approving("Rose"))
    _ = atelier.reza.send(renaming(atelier.reza, "Aqa"))
    expect atelier.open(atelier.sadiq, "/history").texts(css(".deed"))[..2]
      == ["Reza approved “Rose”.", "Aqa asked for a change to “Rose”."]
  })
}

test "someone who was disabled before accounts had revisions can be enabled" {
  play_on_old_data(atelier => {
    atelier.master.send(enabling(atelier.master, "leaver"))
    expect signed_in("leaver").send(Server.account.me()).name.english == "Leaver"
  })
}

test "an album that was released before there were bindings has the same spreadsheet as it had" {
  play_before_bindings("Garden", atelier => {
    expect atelier.plan().binding == :loose
    spreadsheet = download(atelier.open(atelier.reza, "/pages"))
    expect spreadsheet.name == "released-pages.csv"
    expect spreadsheet.text
      == [
        "\u{feff}Page,Side in English,English edition,Side in Persian,Persian edition",
        "1,Right,Title page,Left,Title page",
        "2,Left,Rose · Reza,Right,Rose · Reza",
        "3,Right,Lion · Sadiq,Left,Lion · Sadiq",
        "4,Left,Youth · Reza,Right,Youth · Reza",
        "5,Right,Blank,Left,Blank",
        "6,Left,Left half of Hunt · Sadiq,Right,Right half of Hunt · Sadiq",
        "7,Right,Right half of Hunt · Sadiq,Left,Left half of Hunt · Sadiq",
        "8,Left,Owl · Reza,Right,Owl · Reza",
        "9,Right,Blank,Left,Blank",
        "10,Left,Colophon,Right,Colophon",
        "",
      ].join("\r\n")
  })
}

test "one that wasn't released can be sewn, and keeps its answers" {
  play_before_bindings("Orchard", atelier => {
    was = atelier.plan()
    expect was.binding == :loose and atelier.approved() == "Youth Dervish Hunt"
    expect was.requests.values() == ["Not last, please."]
    atelier.rebind(:up_to_1)
    expect atelier.plan() == Plan { ..was, binding: :up_to_1 }
  })
}

test "an album that was released with a lone painting on the even page keeps it there" {
  play_before_odd_pages("Garden", atelier => {
    tab = atelier.open(atelier.sadiq)
    opening = "/openings/{atelier.painting("Lion").work.id}"
    for screen in ["", "/approvals", opening, "/sheets"] {
      tab.visit("/albums/{atelier.album_id}{screen}")
      expect tab.texts(css(".english .left .title")).has("Lion")
      expect tab.texts(css(".persian .right .title")).has("Lion")
    }

    expect download(tab).lines()[1..] == [
      "English edition,1,1,Outside,8,Colophon,1,Title page",
      "English edition,1,1,Inside,2,Youth · Reza,7,Blank",
      "English edition,1,2,Outside,6,Lion · Sadiq,3,Dervish · Reza",
      "English edition,1,2,Inside,4,Left half of Hunt · Sadiq,5,Right half of Hunt · Sadiq",
      "Persian edition,1,1,Outside,1,Title page,8,Colophon",
      "Persian edition,1,1,Inside,7,Blank,2,Youth · Reza",
      "Persian edition,1,2,Outside,3,Dervish · Reza,6,Lion · Sadiq",
      "Persian edition,1,2,Inside,5,Left half of Hunt · Sadiq,4,Right half of Hunt · Sadiq",
    ]
    tab.click("Page list")
    expect download(tab).lines()[6..8]
      == ["6,Left,Lion · Sadiq,Right,Lion · Sadiq", "7,Right,Blank,Left,Blank"]
  })
}

test "one that wasn't released has it on the odd page, with the same answers and history" {
  play_before_odd_pages("Orchard", atelier => {
    expect on_pages(atelier.open(atelier.reza))
      == "1 Orchard 2 Youth 3 Nightingale 4 - 5 Dervish 6 Hunt 7 Hunt 8 - 9 Lion 10 Colophon"
    expect atelier.plan().standings.map(it => it.status)
      == [:waiting, :waiting, :approved, :waiting, :change_requested]
    expect atelier.plan().requests.values() == ["Not last, please."]
    tab = atelier.open(atelier.master, "/history")
    expect tab.texts(css(".deed"))[..3] == [
      "Sadiq asked for a change to “Lion”.",
      "Reza approved “Dervish”.",
      "The master added “Lion”.",
    ]
    expect tab.count(css(".deed")) == 8
  })
}

test "an album that was released with a blank title and credit has the same spreadsheet as it had" {
  play_before_blank_check("Garden", atelier => {
    account = atelier.reza.open_tab("/account")
    account.type("Name in English", "Reza")
    account.click("Save name")
    expect atelier.reza.send(Server.account.me()).name.english == "Reza"
    expect download(atelier.open(atelier.master, "/pages")).lines()[1..] == [
      "1,Right,Title page,Left,Title page",
      "2,Left,Iris · Sadiq,Right,\u{200f} · Sadiq",
      "3,Right,Lion · \u{200e},Left,Lion · \u{200e}",
      "4,Left,Colophon,Right,Colophon",
    ]
  })
}
