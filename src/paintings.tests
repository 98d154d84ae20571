import server/scenarios { kill, start }
import ../share/bilingual { Bilingual }
import ./atelier { with_empty_album, with_five_paintings }
import ./main { play }
import ./people
import ./users { id_of, withdrawing }

with scenarios

test "the master adds, edits, reorders and removes paintings" {
  play(() => {
    atelier = with_five_paintings()
    expect atelier.titles() == ["Rose", "Lion", "Youth", "Hunt", "Owl"]
    _ = atelier.master.send(atelier.updating("Lion", (edit it) => it.span = :two_pages))
    atelier.reorder("Owl Rose Hunt Lion Youth")
    atelier.master.send(atelier.removing("Rose"))
    expect atelier.titles() == ["Owl", "Hunt", "Lion", "Youth"]
    expect atelier.plan().paintings.map(it => it.span)
      == [:one_page, :two_pages, :two_pages, :one_page]
  })
}

test "a painter can't change the plan, even for their own painting" {
  play(() => {
    atelier = with_five_paintings()
    (reza, before) = (atelier.reza, atelier.plan())
    expect reza.send(atelier.adding("Mine", atelier.reza_id, :one_page)) fails e
      and e.kind is :forbidden
    expect reza.send(atelier.updating("Rose", (edit it) => it.span = :two_pages)) fails e
      and e.kind is :forbidden
    expect reza.send(atelier.removing("Rose")) fails e and e.kind is :forbidden
    expect reza.send(atelier.reordering("Owl Rose Hunt Lion Youth")) fails e
      and e.kind is :forbidden
    expect atelier.plan() == before
  })
}

test "an order can't drop or repeat a painting" {
  play(() => {
    atelier = with_five_paintings()
    order = each("Rose Lion Youth Hunt", "Rose Rose Youth Hunt Owl", "Rose Lion Youth Hunt Owl Owl")
    expect atelier.master.send(atelier.reordering(order)) fails e and e.message.contains("once")
  })
}

test "a change from a screen that's out of date is refused" {
  play(() => {
    atelier = with_five_paintings()
    master = atelier.master
    reordering = atelier.reordering("Owl Rose Hunt Lion Youth")
    updating = atelier.updating("Rose", (edit it) => it.span = :own_opening)
    (removing_rose, removing_owl) = (atelier.removing("Rose"), atelier.removing("Owl"))
    _ = master.send(atelier.updating("Rose", (edit it) => it.span = :two_pages))
    master.send(removing_owl)

    expect master.send(reordering) fails e and e.code == "changed_elsewhere"
    expect master.send(updating) fails e and e.code == "changed_elsewhere"
    expect master.send(removing_rose) fails e and e.code == "changed_elsewhere"
    expect master.send(removing_owl) fails e and e.message.contains("no longer in the album")
  })
}

test "a painting can't be listed under a stranger, or someone who has left" {
  play(() => {
    atelier = with_five_paintings()
    master = atelier.master
    master.send(Server.people.set_disabled(atelier.sadiq_id, true))
    painter_id = each("nobody", atelier.sadiq_id)
    expect master.send(atelier.adding("Fox", painter_id, :one_page)) fails e and e.kind is :invalid
    expect master.send(atelier.updating("Rose", (edit it) => it.painter_id = painter_id)) fails e
      and e.kind is :invalid

    // What they had painted can still be edited.
    _ = master.send(atelier.updating("Lion", (edit it) => it.span = :own_opening))
  })
}

test "an invitation can't be withdrawn while an album lists that painter" {
  play(() => {
    atelier = with_empty_album()
    master = atelier.master
    master.send(Server.people.invite(Bilingual { english: "Muin" }, "muin@example.com"))
    muin_id = id_of(master, "muin")
    atelier.add("Fox", muin_id, :one_page)
    expect master.send(withdrawing(master, "muin")) fails e and e.message.contains("Remove those")
    master.send(atelier.removing("Fox"))
    master.send(withdrawing(master, "muin"))
  })
}

test "a painting is added once, even if it's sent again after the server is killed" {
  play(() => {
    atelier = with_empty_album()
    same_call = atelier.master.with_header("idempotency-key", "k1")
    adding = atelier.adding("Rose", atelier.reza_id, :one_page)
    _ = same_call.send(adding)
    kill()
    start([])
    _ = same_call.send(adding)
    expect atelier.titles() == ["Rose"]
  })
}

test "an album takes 300 paintings, and no more" {
  set_time_limit(2m)
  play(() => {
    atelier = with_empty_album()
    adding = atelier.adding("Rose", atelier.reza_id, :one_page)
    for _ in 1..=300 { _ = atelier.master.send(adding) }
    expect atelier.master.send(adding) fails e and e.message == "This album is full."
  })
}
