import calls { Edit, Seen }
import test_tabs { css }
import server/scenarios
import ./albums
import ./answers
import ./atelier { with_empty_album, with_five_paintings }
import ./main { play }
import ./screens { wording }
import ./users { id_of, renaming }

with scenarios, test_tabs

test "the history tells what was done, newest first, and whom it asked again" {
  play(() => {
    atelier = with_five_paintings()
    (master, reza, id) = (atelier.master, atelier.reza, atelier.album_id)
    reza.send(atelier.approving("Rose"))
    reza.send(atelier.requesting("Youth", "It looks lonely."))
    atelier.reorder("Rose Youth Lion Hunt Owl")
    reza.send(atelier.approving("Owl"))
    reza.send(Server.answers.take_back(id, Seen.of(atelier.standing("Owl"))))
    master.send(atelier.removing("Owl"))
    _ = master.send(atelier.updating("Lion", (edit it) => it.span = :two_pages))
    _ = master.send(atelier.updating("Lion", (edit _) => {}))
    _ = master.send(Server.albums.rename(id, Edit.of(atelier.plan().title, Bilingual {
      english: "Orchard",
    })))

    tab = atelier.open(master, "/history")
    expect tab.texts(css(".deed"))[..9] == [
      "The master renamed the album “Orchard”.",
      "The master edited “Lion”.",
      "The master removed “Owl”.",
      "Reza took back their answer for “Owl”.",
      "Reza approved “Owl”.",
      "The master changed the order.",
      "Reza asked for a change to “Youth”.",
      "Reza approved “Rose”.",
      "The master added “Owl”.",
    ]
    expect tab.texts(css(".history small")) == ["Asked again: “Rose” and “Youth”"]
    expect tab.texts(css(".request")) == ["It looks lonely."]
    expect atelier.open(atelier.sadiq, "/history").count(css(".request")) == 0

    atelier.approve_all()
    master.send(atelier.releasing())
    tab.reload()
    expect tab.texts(css(".deed"))[0] == "The master released both editions."
  })
}

test "older entries are on a second page, and another album's aren't there" {
  play(() => {
    atelier = with_empty_album()
    _ = atelier.master.send(Server.albums.begin(Bilingual { english: "Other" }))
    for number in 1..=51 { atelier.add("No. {number}", atelier.reza_id, :one_page) }
    tab = atelier.open(atelier.reza, "/history")
    expect tab.count(css(".deed")) == 50
    tab.click("Older")
    expect tab.texts(css(".deed"))
      == ["The master added “No. 1”.", "The master began the album “Garden”."]
  })
}

test "the history keeps the names of the time, and says from whom to whom a painting was given" {
  play(() => {
    atelier = with_five_paintings()
    (master, reza, master_id) = (atelier.master, atelier.reza, id_of(atelier.master, "master"))
    _ = reza.send(renaming(reza, "Reza Abbasi", "رضا عباسی"))
    reza.send(atelier.requesting("Rose", "Not opposite the lion."))
    _ = master.send(atelier.updating("Rose", (edit it) => it.painter_id = master_id))
    master.send(atelier.approving("Rose"))
    _ = master.send(renaming(master, "Ustad"))
    _ = reza.send(renaming(reza, "Aqa Reza", "آقا رضا"))
    master.send(atelier.removing("Owl"))

    tab = atelier.open(atelier.sadiq, "/history")
    expect tab.texts(css(".deed"))[..4] == [
      "Ustad removed “Owl”.",
      "The master approved “Rose”.",
      "The master gave “Rose” from Reza Abbasi to The master.",
      "Reza Abbasi asked for a change to “Rose”.",
    ]
    expect wording(atelier.open(atelier.sadiq, "/history?lang=fa"), css(".deed"))[..4] == [
      "Ustad «Owl» را برداشت.",
      "استاد «Rose» را تأیید کرد.",
      "استاد «Rose» را از رضا عباسی به استاد واگذار کرد.",
      "رضا عباسی برای «Rose» درخواست تغییر داد.",
    ]
  })
}
