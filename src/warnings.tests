// A change may undo only the answers that the master was warned of, however late one arrives.
import calls { ExportCall }
import test_tabs { BrowserTab, css, in_row }
import server/scenarios { becomes_true, wait }
import ./atelier { Atelier, Reply, red_and_blue, with_empty_album, with_five_paintings }
import ./main { play }
import ./screens { add_by_form, drag }

with scenarios, test_tabs

const refusal = "That would undo an answer that you weren't warned of."

test "an approval that arrives while the master reads a warning isn't undone unannounced" {
  play(() => {
    atelier = with_five_paintings()
    tab = atelier.open(atelier.master, "/paintings")
    tab.click("Remove Rose")
    atelier.sadiq.send(atelier.approving("Lion"))
    wait(15s)
    expect tab.is_visible("No painter will have to answer again.")
    tab.click("Remove")
    expect atelier.approved() == "Lion" and tab.has_text(css("body"), refusal)

    tab.click("Remove Rose")
    expect tab.is_visible("1 painting will have to be approved again: “Lion”.")
    tab.click("Remove")
    expect atelier.titles() == ["Lion", "Youth", "Hunt", "Owl"]
  })
}

test "a screen that has missed an answer warns of it at the second try" {
  play(() => {
    atelier = with_five_paintings()
    tab = atelier.open(atelier.master, "/paintings")
    tab.set_network(:offline)
    atelier.reza.send(atelier.approving("Owl"))
    add_by_form(tab, "Fox", "Reza", "One page")
    tab.set_network(:ok)
    expect becomes_true(30s, () => tab.has_text(css("body"), refusal))
    tab.click("Add painting")
    expect tab.is_visible("1 painting will have to be approved again: “Owl”.")
    tab.click("Go ahead")
    expect atelier.titles().last() == "Fox"
  })
}

test "going ahead doesn't close a request that came after the warning, though that named it" {
  play(() => {
    atelier = with_empty_album()
    atelier.add("Youth", atelier.reza_id, :one_page)
    atelier.add("Night", atelier.sadiq_id, :one_page)
    atelier.approve_all()
    (is_picture, youth) = (each(true, false), atelier.painting("Youth"))
    tab = atelier.open(atelier.master, "/paintings")
    tab.add_file("youth.png", "image/png", red_and_blue)
    if not is_picture {
      tab.click("Edit Youth")
      tab.type(css("dialog input[dir=ltr]"), "Prince")
    }

    for is_first_try in [true, false] {
      if is_picture {
        tab.type(in_row("Youth", css("input[type=file]")), "youth.png")
      } else {
        tab.click("Save")
      }

      expect tab.is_visible("2 paintings will have to be approved again: “Youth” and “Night”.")
      if is_first_try { atelier.sadiq.send(atelier.requesting("Night", "Move it.")) }
      wait(2s)
      tab.click("Go ahead")
      if is_first_try {
        expect becomes_true(10s, () => tab.has_text(css("body"), refusal))
        expect atelier.painting("Youth") == youth and atelier.approved() == "Youth"
        expect atelier.plan().requests.values() == ["Move it."]
      }
    }

    expect becomes_true(10s, () => atelier.plan().paintings[0] != youth)
    expect atelier.plan().standings.all(it => it.status is :asked_again(_))
  })
}

type Change = addition | new_title | removal | new_order | new_picture | no_picture

// Each of these changes Fox's placement. It's last, after Owl and Crow, and faces a blank.
fn make_change(tab: BrowserTab, change: Change) {
  match change {
    :addition => add_by_form(tab, "Hare", "Reza", "One page")
    :new_title => {
      tab.click("Edit Fox")
      tab.type(css("dialog input[dir=rtl]"), "روباه")
      tab.click("Save")
    }
    :removal => {
      tab.click("Remove Owl")
      tab.click("Remove")
    }
    :new_order => {
      drag(tab, "Crow", "down")
      tab.click("Save order")
    }
    :new_picture => {
      tab.add_file("fox.png", "image/png", red_and_blue)
      tab.type(css("input[type=file]"), "fox.png")
    }
    :no_picture => tab.click("Remove the picture")
  }
}

test "no change is saved if it would undo an answer that overtook it" {
  set_time_limit(2m)
  play(() => {
    atelier = with_five_paintings()
    for title in ["Crow", "Fox"] { atelier.add(title, atelier.sadiq_id, :one_page) }
    _ = atelier.give_picture("Fox")
    (change, before) = (each(Change.all), atelier.plan().paintings)
    opening: Text = "/openings/{atelier.painting("Fox").work.id}"
    screen = if change is :new_picture | :no_picture { opening } else { "/paintings" }
    tab = atelier.open(atelier.master, screen)
    tab.set_network(:late_request(5s))
    make_change(tab, change)

    // An answer that the change leaves alone doesn't hold it up.
    answered = each("Fox", "Hunt")
    atelier.sadiq.send(atelier.requesting(answered, "Move it."))
    wait(10s)
    if answered == "Hunt" {
      expect becomes_true(30s, () => atelier.plan().paintings != before)
    } else {
      is_refused = becomes_true(30s, () => tab.has_text(css("body"), refusal))
      expect atelier.plan().paintings == before and is_refused
    }

    expect atelier.standing(answered).status is :change_requested
  })
}

test "the bar's warning doesn't cover an answer that came after the move, until a second try" {
  play(() => {
    atelier = with_five_paintings()
    if each(true, false) { atelier.approve_all() }
    tab = atelier.open(atelier.master, "/paintings")
    drag(tab, "Lion", "down")
    is_on_screen = each(true, false)
    if not is_on_screen {
      tab.set_network(:late_request(1s))
      tab.click("Save order")
    }

    atelier.sadiq.send(atelier.requesting("Lion", "Move it."))
    wait(2s)
    if is_on_screen { tab.click("Save order") }
    expect tab.has_text(css("body"), refusal)
      and atelier.standing("Lion").status is :change_requested
    expect tab.has_text(css(".draft-bar"), "“Lion”") and tab.is_enabled("Discard")

    wait(1s)
    tab.click("Save order")
    expect atelier.titles() == ["Rose", "Youth", "Lion", "Hunt", "Owl"]
  })
}

test "a removal that's confirmed after a new answer is refused, unless that's the painting's own" {
  play(() => {
    atelier = with_five_paintings()
    atelier.approve_all()
    tab = atelier.open(atelier.master, "/paintings")
    tab.click("Remove Rose")
    expect tab.is_visible("2 paintings will have to be approved again: “Lion” and “Youth”.")
    title = each("Rose", "Youth")
    atelier.reza.send(atelier.requesting(title, "Move it."))
    wait(2s)
    tab.click("Remove")
    expect tab.has_text(css("body"), refusal) == (title == "Youth")
    expect atelier.titles().has("Rose") == (title == "Youth")
  })
}

// Each change is worked out before `meanwhile`, and sent after it. This returns whether it's saved.
fn is_saved_after(atelier: Atelier, change: Change, meanwhile: fn()) -> Bool {
  match change {
    :addition => send_after(atelier, atelier.adding("Hare", atelier.reza_id, :one_page), meanwhile)
    :new_title => send_after(
      atelier,
      atelier.updating("Fox", (edit it) => it.title.persian = "روباه"),
      meanwhile,
    )
    :removal => send_after(atelier, atelier.removing("Crow"), meanwhile)
    :new_order =>
      send_after(atelier, atelier.reordering("Rose Lion Youth Hunt Owl Fox Crow"), meanwhile)
    :new_picture => send_after(atelier, atelier.setting_picture("Fox", red_and_blue), meanwhile)
    :no_picture => send_after(atelier, atelier.clearing_picture("Fox"), meanwhile)
  }
}

fn send_after<T: Owned>(atelier: Atelier, call: ExportCall<T>, meanwhile: fn()) -> Bool {
  meanwhile()
  reply = atelier.master.post_call(call)
  expect reply.status() < 300 or reply.contains(refusal)
  reply.status() < 300
}

// A later answer may repeat the earlier one, or replace it and then restore it.
test "whatever was answered before a warning, no change undoes an answer that comes after it" (
  earlier: Reply,
  later: (Reply?, Reply),
) {
  set_time_limit(5m)
  play(() => {
    atelier = with_five_paintings()
    for title in ["Crow", "Fox"] { atelier.add(title, atelier.sadiq_id, :one_page) }
    _ = atelier.give_picture("Fox")
    (change, title) = (each(Change.all), each("Fox", "Crow", "Hunt"))
    atelier.sadiq.send(atelier.replying(title, earlier))
    before = atelier.plan().paintings
    is_saved = is_saved_after(atelier, change, () => {
      if later.0 is some(reply) { atelier.sadiq.send(atelier.replying(title, reply)) }
      atelier.sadiq.send(atelier.replying(title, later.1))
    })

    // A removed painting takes its own answer with it.
    is_undone = title == "Fox" or (title == "Crow" and change is :new_order)
    expect is_saved == (later.1 is :retraction or not is_undone)
    expect (atelier.plan().paintings != before) == is_saved
    if atelier.titles().has(title) {
      expect atelier.standing(title).is_answered() == (later.1 is not :retraction)
    }
  })
}
