// A painter who doesn't like a placement asks the master for a change.
import test_tabs { css }
import server/scenarios { wait }
import ./atelier { with_five_paintings }
import ./main { play }

with scenarios

test "the master reads a request, and other painters only see that there is one" with test_tabs {
  play(() => {
    atelier = with_five_paintings()
    tab = atelier.open(atelier.reza, "/approvals")
    tab.click("Ask for a change to Rose")
    tab.type("What would you like changed?", " ")
    tab.click("Send to the master")
    expect tab.is_visible("Say what you'd like changed, in up to 1,000 characters.")
    tab.type("What would you like changed?", "The lion frightens it.")
    tab.click("Send to the master")
    expect tab.texts(css(".own .request")) == ["The lion frightens it."]

    tab.click("Albums")
    expect tab.is_visible("2 waiting for you")

    office = atelier.open(atelier.master, each("/approvals", "/paintings"))
    expect office.texts(css(".request")) == ["The lion frightens it."]
    rival = atelier.open(atelier.sadiq, "/approvals")
    expect rival.is_visible("Change requested") and not rival.received_text().contains("frightens")
  })
}

test "a request that's being written isn't lost when the master moves the painting" with test_tabs {
  play(() => {
    atelier = with_five_paintings()
    (rose, lion) = (atelier.painting("Rose").work.id, atelier.painting("Lion").work.id)
    tab = atelier.open(atelier.sadiq, each("/approvals", "/openings/{lion}", "/openings/{rose}"))
    tab.click("Ask for a change to Lion")
    tab.type("What would you like changed?", "Nearer the hunt.")
    atelier.reorder(each("Rose Youth Lion Hunt Owl", "Hunt Lion Youth Rose Owl"))
    wait(15s)
    expect tab.is_visible("Send to the master")
    tab.click("Send to the master")
    expect tab.has_text(css("body"), "changed since") and atelier.plan().requests.is_empty()
    tab.click("Send to the master")
    expect atelier.plan().requests.get(lion) == "Nearer the hunt."
    expect not tab.is_visible("Send to the master")
  })
}

test "only a painting's own painter can ask for a change" {
  play(() => {
    atelier = with_five_paintings()
    other = each(atelier.master, atelier.sadiq)
    expect other.send(atelier.requesting("Rose", "Move it.")) fails e and e.kind is :forbidden
  })
}

test "a request replaces an approval, and an approval closes a request" {
  play(() => {
    atelier = with_five_paintings()
    atelier.approve_all()
    atelier.reza.send(atelier.requesting("Rose", "Move it."))
    expect atelier.approved() == "Lion Youth Hunt Owl"
    atelier.reza.send(atelier.approving("Rose"))
    expect atelier.approved() == "Rose Lion Youth Hunt Owl" and atelier.plan().requests.is_empty()
  })
}

test "a request stays open until the painting has a different neighbor" {
  play(() => {
    atelier = with_five_paintings()
    atelier.reza.send(atelier.requesting("Rose", "Move it."))
    atelier.reorder("Hunt Lion Rose Youth Owl")
    expect atelier.standing("Rose").status is :change_requested
    atelier.reorder("Rose Youth Lion Hunt Owl")
    expect atelier.standing("Rose").status is :asked_again(_) and atelier.plan().requests.is_empty()
  })
}

test "an approval that arrives late doesn't undo a request made since" {
  play(() => {
    atelier = with_five_paintings()
    approving = atelier.approving("Rose")
    atelier.reza.send(atelier.requesting("Rose", "Move it."))
    expect atelier.reza.send(approving) fails e and e.code == "changed_elsewhere"
  })
}

test "an approval that arrives late doesn't undo a second request either" with test_tabs {
  play(() => {
    atelier = with_five_paintings()
    atelier.reza.send(atelier.requesting("Rose", "Move it."))
    phone = atelier.open(atelier.reza, "/approvals")
    phone.set_network(:late_request(5s))
    phone.click("Approve Rose")
    atelier.reza.send(atelier.taking_back("Rose"))
    atelier.reza.send(atelier.requesting("Rose", "On second thoughts, never beside that lion."))
    wait(10s)
    expect atelier.standing("Rose").status is :change_requested
  })
}
