import calls { ExportCall }
import tasks
import server/scenarios { anonymous }
import ../share/bilingual { Bilingual }
import ./atelier { Reply, with_five_paintings }
import ./main { play }
import ./users { id_of }

with scenarios

test "only a painting's own painter can approve it, or take that back" {
  play(() => {
    atelier = with_five_paintings()
    other = each(atelier.master, atelier.sadiq)
    expect other.send(atelier.approving("Rose")) fails e and e.message.contains("own painter")
    expect anonymous().send(atelier.approving("Rose")) fails e and e.kind is :signed_out
    atelier.reza.send(atelier.approving("Rose"))

    taking_back = Server.answers.take_back(atelier.album_id, Seen.of(atelier.standing("Rose")))
    expect other.send(taking_back) fails e and e.kind is :forbidden
    expect atelier.approved() == "Rose"
    atelier.reza.send(taking_back)
    expect atelier.standing("Rose").status is :waiting
  })
}

test "saying that someone else's painting is yours doesn't let you approve it" {
  play(() => {
    atelier = with_five_paintings()
    var forged = atelier.standing("Rose")
    forged.placement.work.painter_id = atelier.sadiq_id
    approving = Server.answers.approve(atelier.album_id, Seen.of(forged))
    expect atelier.sadiq.send(approving) fails e and e.kind is :forbidden
  })
}

test "a master who paints approves their own painting" {
  play(() => {
    atelier = with_five_paintings()
    atelier.add("Fox", id_of(atelier.master, "master"), :two_pages)
    atelier.master.send(atelier.approving("Fox"))
    expect atelier.approved() == "Fox"
  })
}

test "a new order keeps just the approvals whose neighbors are the same" {
  play(() => {
    atelier = with_five_paintings()
    atelier.approve_all()
    (order, kept) = each(
      ("Lion Rose Youth Hunt Owl", "Lion Rose Youth Hunt Owl"),
      ("Owl Hunt Rose Lion Youth", "Owl Hunt Rose Lion Youth"),
      ("Rose Youth Lion Hunt Owl", "Hunt Owl"),
      ("Rose Lion Youth Owl Hunt", "Rose Lion Hunt"),
      ("Rose Hunt Lion Youth Owl", "Hunt Owl"),
    )
    atelier.reorder(order)
    expect atelier.approved() == kept
  })
}

test "an approval doesn't come back with the old neighbor" {
  play(() => {
    atelier = with_five_paintings()
    atelier.approve_all()
    atelier.reorder("Rose Youth Lion Hunt Owl")
    expect atelier.standing("Rose").status == :asked_again(:neighbor(atelier.painting("Lion").work))
    atelier.reorder("Rose Lion Youth Hunt Owl")
    expect atelier.approved() == "Hunt Owl"
  })
}

test "adding, removing or widening a painting asks those whom it gives a new neighbor" {
  play(() => {
    atelier = with_five_paintings()
    atelier.approve_all()
    atelier.add("Fox", atelier.sadiq_id, :one_page)
    expect atelier.approved() == "Rose Lion Youth Hunt"
    atelier.approve_all()
    _ = atelier.master.send(atelier.updating("Fox", (edit it) => it.span = :two_pages))
    expect atelier.approved() == "Rose Lion Youth Hunt"
    atelier.master.send(atelier.removing("Rose"))
    expect atelier.approved() == "Hunt"
  })
}

test "a painting with a new title or painter is a different one, to its neighbor too" {
  play(() => {
    atelier = with_five_paintings()
    atelier.approve_all()
    _ = atelier.master.send(atelier.updating("Lion", (edit it) => it.title = Bilingual {
      english: "Pig",
    }))

    expect atelier.approved() == "Youth Hunt Owl"
    atelier.approve_all()
    _ = atelier.master.send(atelier.updating("Rose", (edit it) => it.painter_id = atelier.sadiq_id))
    expect atelier.approved() == "Youth Hunt Owl"
    expect atelier.standing("Rose").status is :waiting
    expect atelier.reza.send(atelier.approving("Rose")) fails e and e.kind is :forbidden
  })
}

test "an edit that leaves a placement as it was asks nobody again" {
  play(() => {
    atelier = with_five_paintings()
    atelier.approve_all()
    _ = atelier.master.send(atelier.updating("Rose", (edit _) => {}))
    _ = atelier.master.send(atelier.updating("Owl", (edit it) => it.span = :own_opening))
    expect atelier.approved() == "Rose Lion Youth Hunt Owl"
  })
}

test "a painter can't approve a neighbor that they haven't seen" {
  play(() => {
    atelier = with_five_paintings()
    (rose, hunt) = (atelier.approving("Rose"), atelier.approving("Hunt"))
    atelier.reorder("Hunt Rose Youth Lion Owl")
    expect atelier.reza.send(rose) fails e and e.message.contains("look at it again")
    atelier.sadiq.send(hunt)
    expect atelier.approved() == "Hunt"
  })
}

test "once an answer is saved, none that was sent from an earlier screen is" (replies: [Reply; 4]) {
  play(() => {
    atelier = with_five_paintings()
    var held_up = List<ExportCall<()>>()
    for_another_painting = atelier.approving("Owl")
    for reply in replies {
      choices = Reply.all.map(choice => atelier.replying("Rose", choice))
      held_up.extend(choices)
      atelier.reza.send(choices[Int(reply)])
      for late in held_up {
        expect atelier.reza.send(late) fails e and e.code == "changed_elsewhere"
      }
    }

    // Nor do they become good again when the painting is moved away and back.
    atelier.reorder("Rose Youth Lion Hunt Owl")
    atelier.reorder("Rose Lion Youth Hunt Owl")
    for late in held_up {
      expect atelier.reza.send(late) fails e and e.code == "changed_elsewhere"
    }

    atelier.reza.send(for_another_painting)
  })
}

test "approvals that race with a new order count only where the neighbor stays" {
  play(() => {
    simulate(only: [], () => {
      atelier = with_five_paintings()
      sent = [
        (atelier.reza, atelier.approving("Rose")),
        (atelier.sadiq, atelier.approving("Lion")),
        (atelier.master, atelier.reordering("Rose Youth Lion Hunt Owl")),
        (atelier.sadiq, atelier.approving("Hunt")),
        (atelier.reza, atelier.approving("Owl")),
      ]
      is_saved = tasks.map_index(sent.size, i => sent[i].0.post_call(sent[i].1).status() < 300)

      // The master wasn't warned of Rose's approval or Lion's, so either of those stops the order.
      expect is_saved[..2] == [not is_saved[2], not is_saved[2]]
      expect atelier.titles()[1] == if is_saved[2] { "Youth" } else { "Lion" }
      expect atelier.approved() == if is_saved[2] { "Hunt Owl" } else { "Rose Lion Hunt Owl" }
    })
  })
}

test "a new order and the approvals that it undoes are saved together, even in a crash" {
  play(() => {
    atelier = with_five_paintings()
    atelier.approve_all()
    reordering = atelier.reordering("Rose Youth Lion Hunt Owl")
    _ = simulate(() => atelier.master.post_call(reordering))
    is_saved = atelier.titles()[1] == "Youth"
    expect atelier.approved() == if is_saved { "Hunt Owl" } else { "Rose Lion Youth Hunt Owl" }
  })
}
