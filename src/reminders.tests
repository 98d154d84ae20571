import test_tabs { css }
import server/scenarios { checkpoint, last_as_reply, set_peer, wait }
import ../share/bilingual { Bilingual }
import ./albums
import ./atelier { Atelier, with_five_paintings, with_paintings }
import ./main { play }
import ./people
import ./reminders

with scenarios

test "a reminder goes once to each painter who hasn't answered, and to no other" with test_tabs {
  play(() => {
    atelier = with_five_paintings()
    atelier.sadiq.send(atelier.approving("Lion"))
    atelier.sadiq.send(atelier.requesting("Hunt", "Nearer the front."))
    (tab, since) = (atelier.open(atelier.master, "/approvals"), checkpoint())
    tab.click("Remind by email")
    expect tab.is_visible("A reminder is on its way to 1 painter.")
    wait(30s)
    expect since.outgoing_calls("MAIL sadiq@example.com").is_empty()
    to_reza = since.outgoing_calls("MAIL reza@example.com")
    expect to_reza.size == 1
    expect last_as_reply(to_reza).body.lines()[0]
      == "https://app.example/albums/{atelier.album_id}/approvals"

    tab.click("History")
    expect tab.texts(css(".deed"))[0] == "The master sent reminders."
  })
}

test "a reminder is in both languages, and each has the album's title as that edition does" {
  play(() => {
    garden = with_paintings(["Rose"])
    orchard_id = garden.master.send(Server.albums.begin(Bilingual { english: "Orchard" }))
    orchard = Atelier { ..garden, album_id: orchard_id }
    orchard.add("Rose", orchard.reza_id, :one_page)
    (atelier, english, persian) = each((garden, "Garden", "گلشن"), (orchard, "Orchard", "Orchard"))
    since = checkpoint()
    expect atelier.master.send(Server.reminders.send(atelier.album_id)) == 1
    wait(30s)
    letter = since.outgoing_calls("MAIL reza@example.com")[0]
    expect letter.header("subject")
      == "Your paintings await your answer · نگاره‌های شما در انتظار پاسخ‌اند"
    expect letter.body.lines().filter(line => not line.is_blank())[1..] == [
      "The master asks you to look at where your paintings are in “{english}”.",
      "استاد از شما می‌خواهد جای نگاره‌هایتان را در «{persian}» ببینید.",
    ]
  })
}

test "only a master sends reminders, and only if someone can still answer" with test_tabs {
  play(() => {
    atelier = with_five_paintings()
    reminding = Server.reminders.send(atelier.album_id)
    expect not atelier.open(atelier.reza, "/approvals").is_visible("Remind by email")
    expect atelier.reza.send(reminding) fails e and e.kind is :forbidden
    atelier.master.send(Server.people.set_disabled(atelier.sadiq_id, true))
    for title in ["Rose", "Youth", "Owl"] { atelier.reza.send(atelier.approving(title)) }
    expect atelier.master.send(reminding) fails e and e.message == "There's nobody left to remind."
  })
}

test "a reminder that's held up is sent later, but not to a painter who has answered meanwhile" {
  play(() => {
    atelier = with_five_paintings()
    set_peer("smtp", :down)
    expect atelier.master.send(Server.reminders.send(atelier.album_id)) == 2
    wait(5s)
    for title in ["Lion", "Hunt"] { atelier.sadiq.send(atelier.approving(title)) }
    since = checkpoint()
    set_peer("smtp", :ok)
    wait(15m)
    expect since.outgoing_calls("MAIL reza@example.com").size == 1
    expect since.outgoing_calls("MAIL sadiq@example.com").is_empty()
  })
}
