// The screens on which painters answer, and everyone sees where the album stands.
import test_tabs { css }
import server/scenarios { becomes_true, wait }
import ./atelier { with_empty_album, with_five_paintings, with_paintings }
import ./main { play }

with scenarios, test_tabs

test "a painter is led to their own paintings, approves one, and takes that back" {
  play(() => {
    atelier = with_five_paintings()
    atelier.sadiq.send(atelier.approving("Hunt"))
    tab = atelier.reza.open_tab("/")
    expect tab.is_visible("3 waiting for you") and tab.is_visible("1 of 5 approved")
    tab.click(css(".shelf a"))
    expect tab.is_visible("3 of your paintings are waiting for your answer.")
    tab.click("Review")
    expect tab.texts(css(".own h3")) == ["Rose", "Youth", "Owl"]
    expect tab.texts(css(".own .facing"))
      == ["Faces “Lion” by Sadiq.", "Faces a blank page.", "Faces a blank page."]
    expect tab.texts(css(".own .english .left .folio")) == ["2", "4", "8"]
    expect tab.texts(css(".own .persian .right .title")) == ["Rose"]
    expect tab.texts(css(".own .persian .left .title")) == ["Lion", "Youth", "Owl"]

    tab.click("Approve Youth")
    expect atelier.approved() == "Youth Hunt" and tab.is_visible("2 of 5 approved")
    tab.click("Take back your answer for Youth")
    expect atelier.approved() == "Hunt"
  })
}

test "the master sees each painter's answers arrive, and has no button to give them" {
  play(() => {
    atelier = with_five_paintings()
    tab = atelier.open(atelier.master, "/approvals")
    atelier.reza.send(atelier.approving("Rose"))
    atelier.reza.send(atelier.approving("Owl"))
    atelier.reorder("Rose Youth Lion Hunt Owl")
    expect becomes_true(15s, () => tab.is_visible("Asked again"))
    expect tab.texts(css(".painter h3")) == ["Reza", "Sadiq"]
    expect tab.texts(css(".tally")) == ["1 of 3", "0 of 2"]
    expect tab.texts(css(".painter a")) == ["Rose", "Youth", "Owl", "Lion", "Hunt"]
    expect tab.texts(css(".painter .badge"))
      == ["Asked again", "Waiting", "Approved", "Waiting", "Waiting"]
    expect tab.count(css("main button.primary")) == 0
  })
}

test "a painter who is asked again is told what their painting faced before" {
  play(() => {
    atelier = with_five_paintings()
    atelier.approve_all()
    atelier.reorder("Rose Youth Lion Hunt Owl")
    expect atelier.open(atelier.reza, "/approvals").texts(css(".earlier")) == [
      "When its painter last answered, it faced “Lion”.",
      "When its painter last answered, it faced a blank page.",
    ]
  })
}

test "one whose painting was resized, or whose opening was edited, is told that" {
  play(() => {
    atelier = with_paintings(["Rose", "Lion"])
    atelier.add("Hunt", atelier.reza_id, :two_pages)
    atelier.approve_all()
    _ = atelier.master.send(atelier.updating("Hunt", (edit it) => it.span = :one_page))
    _ = atelier.master.send(atelier.updating("Lion", (edit it) => it.title.english = "Lioness"))
    tab = atelier.open(atelier.reza, "/approvals")
    expect tab.texts(css(".own h3")) == ["Rose", "Lioness", "Hunt"]
    expect tab.texts(css(".own .badge")) == ["Asked again", "Asked again", "Asked again"]
    expect tab.texts(css(".own .facing"))
      == ["Faces “Lioness” by Reza.", "Faces “Rose” by Reza.", "Faces a blank page."]
    expect tab.texts(css(".own .earlier")) == [
      "This opening has been changed since its painter last answered.",
      "This opening has been changed since its painter last answered.",
      "When its painter last answered, it spanned both pages.",
    ]
  })
}

test "Approve is stopped once if the neighbor changed while the painter was looking" {
  play(() => {
    atelier = with_five_paintings()
    tab = atelier.open(atelier.reza, "/approvals")
    atelier.reorder("Rose Youth Lion Hunt Owl")
    wait(15s)
    tab.click("Approve Rose")
    expect tab.has_text(css("body"), "changed since") and atelier.approved() == ""
    tab.click("Approve Rose")
    expect atelier.approved() == "Rose"
  })
}

test "an approval that's overtaken by a new order is refused, and the painter is told" {
  play(() => {
    atelier = with_five_paintings()
    tab = atelier.open(atelier.reza, "/approvals")
    tab.set_network(:late_request(2s))
    tab.click("Approve Rose")
    atelier.reorder("Rose Youth Lion Hunt Owl")
    expect becomes_true(10s, () => tab.has_text(css("body"), "Please look at it again."))
    expect atelier.approved() == ""
  })
}

test "a painter leafs through the openings, and can answer only for their own" {
  play(() => {
    atelier = with_five_paintings()
    tab = atelier.open(atelier.sadiq, "/openings/{atelier.painting("Lion").work.id}")
    expect tab.is_visible("Pages 2 and 3") and not tab.is_visible("Previous")
    expect tab.is_visible("Approve Lion") and not tab.is_visible("Approve Rose")
    tab.click("Next")
    tab.click("Next")
    expect tab.is_visible("Pages 6 and 7") and tab.texts(css(".folio")) == ["6", "7", "۷", "۶"]
    expect tab.texts(css(".facing")) == ["Spans both pages, and faces itself."]
    tab.click("Previous")
    expect tab.texts(css(".answer h3")) == ["Youth"]

    atelier.master.send(atelier.removing("Youth"))
    expect becomes_true(15s, () => tab.is_visible("That painting is no longer in the album."))
  })
}

test "an album with no paintings has nothing to approve" {
  play(() => {
    atelier = with_empty_album()
    expect atelier.open(atelier.reza, "/approvals").has_text(css(".empty"), "nothing to approve")
  })
}
