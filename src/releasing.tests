// Releasing an album, and what can and can't be done to a whole album before and after.
import calls { Edit, Seen }
import tasks
import test_tabs { css }
import server/scenarios { becomes_true, kill, start, wait }
import ../share/bilingual { Bilingual }
import ./account
import ./albums
import ./answers
import ./atelier { Atelier, red_and_blue, with_empty_album, with_five_paintings, with_paintings }
import ./history
import ./main { play }
import ./screens { drag }

with scenarios

test "the master releases once the last painter has agreed" with test_tabs {
  play(() => {
    atelier = with_five_paintings()
    office = atelier.open(atelier.master, "/paintings")
    expect office.is_disabled("Release")
    expect office.is_visible("Every painting has to be approved first.")
    atelier.approve_all()
    studio = atelier.open(atelier.reza, "/approvals")
    expect not studio.is_visible("Release")
    expect becomes_true(15s, () => office.is_enabled("Release"))
    office.click("Release")
    office.click("Release both editions")
    expect office.is_visible("Released on March 1, 2027") and not office.is_visible("Add painting")
    expect becomes_true(15s, () => studio.is_visible("Released on March 1, 2027"))
    expect studio.count(css("main button")) == 0
    expect atelier.sadiq.open_tab("/").is_visible("Released on March 1, 2027")
  })
}

test "a Paintings screen that's open at the release closes, even on a draft order" with test_tabs {
  play(() => {
    atelier = with_paintings(["Rose", "Lion"])
    atelier.approve_all()
    tab = atelier.open(atelier.master, "/paintings")
    if each(false, true) { drag(tab, "Rose", "down") }
    other_tab = atelier.open(atelier.master)
    other_tab.click("Release")
    other_tab.click("Release both editions")

    released = "This album has been released, so it can't be changed."
    expect becomes_true(15s, () => tab.is_visible(released))
    expect tab.count(css("main form, .painting-row, .draft-bar")) == 0
    expect tab.texts(css(".screens a"))
      == ["Both editions", "Approvals", "Page list", "Sheets", "History"]

    // There's no order left to lose, so leaving isn't asked about.
    tab.click("History")
    expect tab.address().ends_with("/history") and tab.browser_messages().is_empty()
  })
}

test "one painting that isn't approved holds up the release" {
  play(() => {
    atelier = with_five_paintings()
    atelier.approve_all()
    match each(0..3) {
      0 => atelier.reza.send(atelier.requesting("Owl", "Not last, please."))
      1 => atelier.reorder("Rose Youth Lion Hunt Owl")
      else => atelier.add("Polo", atelier.sadiq_id, :two_pages)
    }

    expect atelier.master.send(atelier.releasing()) fails e and e.message.contains("every painting")
  })
}

test "an album with no paintings can't be released" {
  play(() => {
    atelier = with_empty_album()
    expect atelier.master.send(atelier.releasing()) fails e and e.message.contains("no paintings")
  })
}

test "a painter can't release, rename or delete an album" {
  play(() => {
    atelier = with_five_paintings()
    atelier.approve_all()
    (reza, title) = (atelier.reza, atelier.plan().title)
    renaming = Server.albums.rename(atelier.album_id, Edit.of(title, Bilingual { english: "Mine" }))
    expect reza.send(atelier.releasing()) fails e and e.kind is :forbidden
    expect reza.send(renaming) fails e and e.kind is :forbidden
    expect reza.send(Server.albums.delete(atelier.contents())) fails e and e.kind is :forbidden
  })
}

test "a master can't release an order that they haven't seen" {
  play(() => {
    atelier = with_five_paintings()
    atelier.approve_all()
    releasing = atelier.releasing()
    atelier.reorder("Hunt Rose Lion Youth Owl")
    atelier.approve_all()
    expect atelier.master.send(releasing) fails e and e.code == "changed_elsewhere"
  })
}

test "a master can't release a painter's name that they haven't seen" with test_tabs {
  play(() => {
    atelier = with_five_paintings()
    atelier.approve_all()
    (was, now) = (Bilingual { english: "Reza" }, Bilingual { english: "Reza, Sadiq's better" })
    tab = atelier.open(atelier.master)
    tab.click("Release")

    // The name changes behind the question, or else while the release is on its way.
    is_on_its_way = each(false, true)
    if is_on_its_way {
      tab.set_network(:late_request(2s))
      tab.click("Release both editions")
    }

    _ = atelier.reza.send(Server.account.rename(Edit.of(was, now)))
    wait(15s)
    if not is_on_its_way { tab.click("Release both editions") }
    expect atelier.plan().released_at is none and tab.has_text(css("body"), "changed since")

    tab.click("Release")
    tab.click("Release both editions")
    expect atelier.plan().released_at is not none
    expect atelier.plan().painters.get(atelier.reza_id) == now
  })
}

test "a master can't delete an album that has a painting they haven't seen" {
  play(() => {
    atelier = with_five_paintings()
    deleting = Server.albums.delete(atelier.contents())
    atelier.add("Fox", atelier.reza_id, :one_page)
    expect atelier.master.send(deleting) fails e and e.code == "changed_elsewhere"
  })
}

test "a released album keeps its pictures, notes and history when others change or go" {
  play(() => {
    atelier = with_five_paintings()
    master = atelier.master
    picture = atelier.give_picture("Hunt")
    atelier.reza.send(atelier.requesting("Owl", "Not last, please."))
    atelier.approve_all()
    master.send(atelier.releasing())
    reading_history = Server.history.list(atelier.album_id, none)
    (plan, story) = (atelier.plan(), master.send(reading_history))

    other = Atelier { ..atelier, album_id: master.send(Server.albums.begin(plan.title)) }
    other.add("Hunt", atelier.reza_id, :two_pages)
    _ = other.give_picture("Hunt")
    _ = other.give_picture("Hunt")
    atelier.reza.send(other.requesting("Hunt", "Further on."))
    master.send(Server.albums.delete(other.contents()))
    expect atelier.plan() == plan and master.send(reading_history) == story
    expect atelier.sadiq.get(picture).bytes() == red_and_blue
  })
}

test "nothing changes a released album, not even a painter's new name or a restart" {
  play(() => {
    atelier = with_five_paintings()
    atelier.approve_all()
    (master, reza) = (atelier.master, atelier.reza)
    master.send(atelier.releasing())
    released = atelier.plan()
    retitling = Edit.of(released.title, Bilingual { english: "Other" })
    replies = [
      master.post_call(atelier.adding("Fox", atelier.reza_id, :one_page)),
      master.post_call(atelier.updating("Owl", (edit it) => it.span = :two_pages)),
      master.post_call(atelier.removing("Owl")),
      master.post_call(atelier.reordering("Lion Rose Youth Hunt Owl")),
      master.post_call(atelier.rebinding(:up_to_2)),
      master.post_call(atelier.releasing()),
      master.post_call(Server.albums.rename(atelier.album_id, retitling)),
      master.post_call(Server.albums.delete(atelier.contents())),
      reza.post_call(atelier.requesting("Rose", "Wait!")),
      reza.post_call(Server.answers.take_back(atelier.album_id, Seen.of(atelier.standing("Rose")))),
    ]
    expect replies.all(reply => reply.contains("has been released"))

    _ = reza.send(
      Server.account.rename(Edit.of(Bilingual { english: "Reza" }, Bilingual { english: "Aqa" }))
    )
    kill()
    start([])
    expect atelier.plan() == released
  })
}

test "if a painter objects just as the master releases, exactly one of them succeeds" {
  play(() => {
    simulate(only: [], () => {
      atelier = with_five_paintings()
      atelier.approve_all()
      sent = [
        (atelier.master, atelier.releasing()),
        (atelier.reza, atelier.requesting("Rose", "Wait!")),
      ]
      replies = tasks.map_index(2, i => sent[i].0.post_call(sent[i].1))
      expect replies.count(reply => reply.status() < 300) == 1
      expect (atelier.plan().released_at is none)
        == (atelier.standing("Rose").status is :change_requested)
    })
  })
}

test "the master renames an album, which keeps its approvals, and deletes it" with test_tabs {
  play(() => {
    atelier = with_five_paintings()
    atelier.approve_all()
    atelier.reza.send(atelier.requesting("Owl", "Not last, please."))
    tab = atelier.open(atelier.master)
    tab.click("More for this album")
    tab.click("Rename the album")
    tab.type("Title in English", "Orchard")
    tab.click("Save")
    expect tab.title() == "Orchard" and atelier.approved() == "Rose Lion Youth Hunt"

    tab.click("More for this album")
    tab.click("Delete the album")
    tab.click("Delete")
    expect tab.address() == "/" and tab.count(css(".shelf li")) == 0
    expect atelier.open(atelier.reza).is_visible("There's no such album. It may have been deleted.")
  })
}
