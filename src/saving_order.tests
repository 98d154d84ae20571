// What becomes of a draft order between the press of “Save order” and the reply.
import test_tabs { BrowserTab, css }
import server/scenarios { becomes_true, kill, start, wait }
import ./atelier { Atelier, with_paintings }
import ./main { play }
import ./screens { drag, listed }

with scenarios, test_tabs

const being_saved = "The order is being saved."
const unsaved = "This order isn't saved yet."

// Rose, Lion, Youth and Owl are all approved, and the master has dragged Rose to third place.
fn with_draft() -> (Atelier, BrowserTab) {
  atelier = with_paintings(["Rose", "Lion", "Youth", "Owl"])
  atelier.approve_all()
  tab = atelier.open(atelier.master, "/paintings")
  drag(tab, "Rose", "down down")
  (atelier, tab)
}

fn bar_says(tab: BrowserTab, words: Str) -> Bool {
  tab.texts(css(".draft-bar")).any(bar => bar.contains(words))
}

test "an order can't be discarded while its save waits for the server" {
  play(() => {
    (atelier, tab) = with_draft()
    kill()
    tab.click("Save order")
    wait(6s)
    expect tab.is_disabled("Discard") and bar_says(tab, being_saved)

    start([])
    expect becomes_true(30s, () => tab.is_visible("The order has been saved."))
    expect atelier.titles() == ["Lion", "Youth", "Rose", "Owl"] and atelier.approved() == ""
    expect listed(tab) == "Lion Youth Rose Owl" and tab.count(css(".draft-bar")) == 0
  })
}

test "a painting that's dragged back while the save waits stays there, as a draft" {
  play(() => {
    (atelier, tab) = with_draft()
    kill()
    tab.click("Save order")
    drag(tab, "Rose", "up up")
    expect bar_says(tab, being_saved)

    start([])
    expect becomes_true(30s, () => bar_says(tab, unsaved))
    expect atelier.titles() == ["Lion", "Youth", "Rose", "Owl"]
    expect listed(tab) == "Rose Lion Youth Owl"
    tab.click("Discard")
    expect listed(tab) == "Lion Youth Rose Owl" and tab.count(css(".draft-bar")) == 0
  })
}

test "if the save is refused, the draft stays, and can be discarded" {
  play(() => {
    (atelier, tab) = with_draft()
    tab.set_network(:late_request(1s))
    tab.click("Save order")
    expect tab.is_disabled("Discard")
    atelier.reorder("Lion Rose Youth Owl")
    expect becomes_true(10s, () => bar_says(tab, unsaved))
    expect tab.has_text(css("body"), "changed since") and listed(tab) == "Lion Youth Rose Owl"
    tab.click("Discard")
    expect listed(tab) == "Lion Rose Youth Owl" and atelier.approved() == "Lion Rose Youth Owl"
  })
}

type Trouble = server_down | offline | late_request | late_reply | lost_reply | only_a_late_try

// The page gives up on a save after 48 to 51 s, by chance. The late try below is still on its way.
const until_given_up = 60s

fn save_during(trouble: Trouble, tab: BrowserTab) {
  match trouble {
    :server_down => kill()
    :offline => tab.set_network(:offline)
    :late_request => tab.set_network(:late_request(10s))
    :late_reply => tab.set_network(:late_reply(10s))
    :lost_reply => tab.set_network(:lost_reply(1_000))
    :only_a_late_try => tab.set_network(:late_request(70s))
  }

  tab.click("Save order")

  // The page gives up on this save without learning that it's still on its way.
  if trouble is :only_a_late_try { tab.set_network(:lost_request(1_000), optional: true) }
}

// The master presses Discard if the page lets them, either at once or after it has stopped trying.
test "however a save is held up, what was discarded isn't saved, and no move is lost" {
  set_time_limit(10m)
  play(() => {
    (atelier, tab) = with_draft()
    trouble = each(Trouble.all)
    save_during(trouble, tab)
    steps = each("", "up up", "down")
    if steps != "" { drag(tab, "Rose", steps) }
    wanted = listed(tab)
    wait(each(1s, until_given_up))
    may_discard = tab.is_visible("Discard") and tab.is_enabled("Discard")
    if may_discard { tab.click("Discard") }
    shown = listed(tab)

    if trouble is :server_down { start([]) } else { tab.set_network(:ok) }
    wait(75s)
    saved = atelier.titles().join(" ")
    if may_discard { expect saved == shown }
    expect listed(tab) == if may_discard { saved } else { wanted }
    expect tab.is_visible("Save order") == (listed(tab) != saved)
  })
}

test "a save that the page has given up on is settled by the next, even of the old order" {
  play(() => {
    (atelier, tab) = with_draft()
    save_during(:only_a_late_try, tab)
    wait(until_given_up)
    expect bar_says(tab, "The order that was sent may yet be saved.") and tab.is_disabled("Discard")

    tab.set_network(:ok)
    drag(tab, "Rose", "up up")
    tab.click("Save order")
    wait(30s)
    expect atelier.approved() == "Rose Lion Youth Owl" and tab.count(css(".draft-bar")) == 0
  })
}

test "leaving the screen isn't offered as a way not to save an order that has been sent" {
  play(() => {
    (_, tab) = with_draft()
    is_sent = each(false, true)
    if is_sent { save_during(:late_request, tab) }
    tab.click("History")
    wait(10s)
    expect tab.browser_messages() == [
      if is_sent {
        "Leaving won't stop the order that was sent from being saved. Leave anyway?"
      } else {
        "Leave without saving the new order?"
      },
    ]
  })
}
