// The master's screen for listing paintings and putting them in order.
import test_tabs { css }
import server/scenarios { wait }
import ./atelier { with_empty_album, with_five_paintings, with_paintings }
import ./main { play }
import ./old_stores { play_on_old_data }
import ./people
import ./screens { add_by_form, drag, listed, option_for }

with scenarios, test_tabs

test "the master lists paintings, and a blank is added before a two-page one" {
  play(() => {
    atelier = with_empty_album()
    tab = atelier.open(atelier.master, "/paintings")
    add_by_form(tab, "Rose", "Reza", "One page")
    add_by_form(tab, "Hunt", "Sadiq", "Two pages")
    expect tab.texts(css(".painting-row small")) == ["Reza", "Sadiq · Two pages"]
    expect tab.texts(css(".extent")) == ["2 paintings · 6 pages · 1 blank"]

    add_by_form(tab, " ", "Reza", "One page")
    expect tab.is_visible("Enter this in English, in up to 100 characters.")
    expect atelier.titles() == ["Rose", "Hunt"]
  })
}

test "someone who has left isn't offered as a painter" {
  play(() => {
    atelier = with_empty_album()
    atelier.master.send(Server.people.set_disabled(atelier.sadiq_id, true))
    offered = atelier.open(atelier.master, "/paintings").texts(css("option"))
    expect offered.has(option_for("Reza")) and not offered.has(option_for("Sadiq"))
  })
}

test "the master can tell apart two painters who have the same name" {
  play_on_old_data(atelier => {
    tab = atelier.open(atelier.master, "/paintings")
    expect tab.texts(css("select[required] option"))[2..]
      == ["Reza · reza@example.com", "Reza · sadiq@example.com"]
  })
}

test "a painting is added once, whatever the network does" {
  play(() => {
    atelier = with_empty_album()
    tab = atelier.open(atelier.master, "/paintings")
    tab.set_network(each(:lost_request(1), :lost_reply(1), :repeat(5s)))
    add_by_form(tab, "Rose", "Reza", "One page")
    wait(45s)
    expect atelier.titles() == ["Rose"]
  })
}

test "a new order is previewed with what it would cost, and costs nothing until it's saved" {
  play(() => {
    atelier = with_five_paintings()
    atelier.approve_all()
    tab = atelier.open(atelier.master, "/paintings")
    drag(tab, "Lion", "down")
    expect listed(tab) == "Rose Youth Lion Hunt Owl"
    expect tab.texts(css(".english .right .title")) == ["Garden", "Youth", "Lion", "Hunt", "Owl"]
    expect tab.count(css(".english .seal-warning")) == 3
      and tab.count(css(".english .seal-success")) == 2
    expect tab.has_text(
      css(".draft-bar"),
      "3 paintings will have to be approved again: “Rose”, “Lion”, and “Youth”.",
    )

    tab.click("Discard")
    expect listed(tab) == "Rose Lion Youth Hunt Owl"
      and atelier.approved() == "Rose Lion Youth Hunt Owl"
    drag(tab, "Rose", "down")
    expect tab.has_text(css(".draft-bar"), "No painter will have to answer again.")
    drag(tab, "Rose", "down")
    tab.click("Save order")
    expect atelier.titles() == ["Lion", "Youth", "Rose", "Hunt", "Owl"]
    expect atelier.approved() == "Hunt Owl" and not tab.is_visible("Save order")
  })
}

test "an edit keeps a draft order without saving it, and doesn't stop its being saved" {
  play(() => {
    atelier = with_paintings(["Rose", "Lion", "Youth", "Owl"])
    tab = atelier.open(atelier.master, "/paintings")
    drag(tab, "Rose", "down down")
    tab.click("Edit Owl")
    tab.type(css("dialog input[dir=ltr]"), "Crow")
    tab.click("Save")
    expect listed(tab) == "Lion Youth Rose Crow"
    expect tab.texts(css(".draft-bar p"))
      == ["This order isn't saved yet. No painter will have to answer again."]
    expect atelier.titles() == ["Rose", "Lion", "Youth", "Crow"]

    tab.click("Save order")
    expect atelier.titles() == ["Lion", "Youth", "Rose", "Crow"]
    expect tab.count(css(".draft-bar")) == 0
  })
}

test "an album can't be released from a screen that shows an unsaved order" {
  play(() => {
    atelier = with_five_paintings()
    atelier.approve_all()
    tab = atelier.open(atelier.master, "/paintings")
    drag(tab, "Rose", "down")
    expect tab.is_disabled("Release") and tab.is_visible("Save or discard the new order first.")
    tab.click("Save order")
    expect tab.is_enabled("Release")
  })
}

test "a draft doesn't replace an order that was saved elsewhere until the master is told" {
  play(() => {
    atelier = with_five_paintings()
    tab = atelier.open(atelier.master, "/paintings")
    drag(tab, "Rose", "down")
    atelier.reorder("Owl Hunt Youth Lion Rose")
    wait(15s)
    tab.click("Save order")
    expect tab.has_text(css("body"), "changed since") and atelier.titles()[0] == "Owl"
    tab.click("Save order")
    expect atelier.titles() == ["Lion", "Rose", "Youth", "Hunt", "Owl"]
  })
}

test "a draft that has come to match the saved order doesn't come back" {
  set_time_limit(2m)
  play(() => {
    atelier = with_five_paintings()
    tab = atelier.open(atelier.master, "/paintings")
    drag(tab, "Rose", "down")
    match each(0..5) {
      0 => {
        tab.click("Remove Rose")
        tab.click("Remove")
      }
      1 => drag(tab, "Lion", "down")
      2 => tab.click("Save order")
      3 => atelier.master.send(atelier.removing("Lion"))
      else => atelier.reorder("Lion Rose Youth Hunt Owl")
    }

    wait(15s)
    expect not tab.is_visible("Save order")

    backward = atelier.titles().reversed().join(" ")
    atelier.reorder(backward)
    wait(15s)
    expect listed(tab) == backward and not tab.is_visible("Save order")
  })
}

test "the master is asked before an addition, an edit or a removal undoes an approval" {
  play(() => {
    atelier = with_five_paintings()
    atelier.approve_all()
    tab = atelier.open(atelier.master, "/paintings")
    add_by_form(tab, "Fox", "Reza", "One page")
    expect tab.is_visible("1 painting will have to be approved again: “Owl”.")
    tab.click("Cancel")
    expect atelier.titles().size == 5

    tab.click("Edit Hunt")
    tab.type(css("dialog input[dir=ltr]"), "Polo")
    tab.click("Save")
    expect tab.is_visible("1 painting will have to be approved again: “Hunt”.")
    tab.click("Go ahead")
    expect listed(tab) == "Rose Lion Youth Polo Owl"

    tab.click("Remove Rose")
    expect tab.is_visible("2 paintings will have to be approved again: “Lion” and “Youth”.")
    tab.click("Remove")
    expect listed(tab) == "Lion Youth Polo Owl" and atelier.approved() == "Owl"
  })
}

// The server's claims cover the warning for a list of paintings, but each form makes that list.
test "each edit is warned of by just the approvals that it then undoes" {
  set_time_limit(2m)
  play(() => {
    atelier = with_five_paintings()
    _ = atelier.give_picture("Owl")
    atelier.approve_all()
    (painter, size) = ("dialog select[required]", "dialog select:not([required])")
    (title, field, choice, undone, kept) = each(
      ("Lion", painter, option_for("Reza"), "“Rose” and “Lion”", "Youth Hunt Owl"),
      ("Lion", size, "Two pages", "“Rose” and “Lion”", "Youth Hunt Owl"),
      ("Hunt", size, "One page", "“Youth” and “Hunt”", "Rose Lion Owl"),
      ("Owl", size, "One page, facing a blank", "", "Rose Lion Youth Hunt Owl"),
    )
    tab = atelier.open(atelier.master, "/paintings")
    tab.click("Edit {title}")
    tab.type(css(field), choice)
    tab.click("Save")
    if undone != "" {
      expect tab.is_visible("2 paintings will have to be approved again: {undone}.")
      tab.click("Go ahead")
    }

    expect not tab.is_visible("Edit a painting") and atelier.approved() == kept
  })
}

test "a new painting that gives nobody a new neighbor is added with no warning" {
  play(() => {
    atelier = with_five_paintings()
    atelier.approve_all()
    add_by_form(atelier.open(atelier.master, "/paintings"), "Polo", "Reza", "Two pages")
    expect atelier.titles().last() == "Polo" and atelier.approved() == "Rose Lion Youth Hunt Owl"
  })
}

test "a painter has no link to this screen, and is refused at its address" {
  play(() => {
    atelier = with_five_paintings()
    expect not atelier.open(atelier.reza).is_visible("Paintings")
    expect not atelier.open(atelier.reza, "/paintings").is_visible("Add painting")
  })
}
