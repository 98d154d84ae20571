import calls { ExportCall }
import test_tabs { css }
import server/scenarios { anonymous, becomes_true, wait }
import ./albums
import ./atelier { red_and_blue, with_five_paintings }
import ./main { play }
import ./screens { has_halves_in_place }

with scenarios

test "an uploaded picture has its left half on the left in both editions" with test_tabs {
  play(() => {
    atelier = with_five_paintings()
    tab = atelier.open(atelier.master, "/openings/{atelier.painting("Hunt").work.id}")
    tab.add_file("hunt.png", "image/png", red_and_blue)
    tab.type(css("input[type=file]"), "hunt.png")
    expect becomes_true(10s, () => tab.is_visible("Look closely"))
    expect has_halves_in_place(tab, "english") and has_halves_in_place(tab, "persian")
    tab.click("Remove the picture")
    expect atelier.painting("Hunt").work.picture_id is none
  })
}

test "a new picture asks its painter and its neighbor again, and the old one is deleted" {
  play(() => {
    atelier = with_five_paintings()
    first = atelier.give_picture("Rose")
    atelier.approve_all()
    second = atelier.give_picture("Rose")
    expect atelier.approved() == "Youth Hunt Owl"
    expect atelier.sadiq.get(first).status() == 404 and atelier.sadiq.get(second).status() == 200
    expect anonymous().get(second).status() == 401

    if each(true, false) {
      atelier.master.send(atelier.removing("Rose"))
    } else {
      atelier.master.send(Server.albums.delete(atelier.contents()))
    }

    expect atelier.sadiq.get(second).status() == 404
  })
}

test "an edit keeps a painting's picture, and a picture that hasn't been seen isn't removed" {
  play(() => {
    atelier = with_five_paintings()
    _ = atelier.give_picture("Rose")
    clearing = atelier.clearing_picture("Rose")
    picture = atelier.give_picture("Rose")
    expect atelier.master.send(clearing) fails e and e.code == "changed_elsewhere"
    _ = atelier.master.send(atelier.updating("Rose", (edit it) => it.span = :two_pages))
    expect atelier.sadiq.get(picture).status() == 200
  })
}

test "of two changes to the picture that a master saw, only the first to arrive is saved" {
  play(() => {
    atelier = with_five_paintings()
    var changes: List<ExportCall<()>> = [atelier.setting_picture("Rose", red_and_blue)]
    if each(false, true) {
      _ = atelier.give_picture("Rose")
      changes = [atelier.setting_picture("Rose", red_and_blue), atelier.clearing_picture("Rose")]
    }

    to_neighbor = atelier.setting_picture("Lion", red_and_blue)
    atelier.master.send(changes[each(0..changes.size)])
    saved = atelier.painting("Rose")
    _ = atelier.master.post_call(changes[each(0..changes.size)])
    expect atelier.painting("Rose") == saved

    // Another painting's picture can be on its way at the same time.
    atelier.master.send(to_neighbor)
  })
}

test "an upload that arrives late doesn't replace a newer picture" with test_tabs {
  play(() => {
    atelier = with_five_paintings()
    tab = atelier.open(atelier.master, "/openings/{atelier.painting("Hunt").work.id}")
    tab.add_file("hunt.png", "image/png", red_and_blue)
    tab.set_network(:late_request(5s))
    tab.type(css("input[type=file]"), "hunt.png")
    newer = atelier.give_picture("Hunt")
    wait(20s)
    expect atelier.master.get(newer).status() == 200
    expect tab.has_text(css("body"), "This painting's picture has changed since you saw it.")

    tab.type(css("input[type=file]"), "hunt.png")
    expect becomes_true(10s, () => atelier.master.get(newer).status() == 404)
  })
}

test "the master is asked before a picture that's added or removed undoes an answer"
    with test_tabs {
  play(() => {
    atelier = with_five_paintings()
    warning = "2 paintings will have to be approved again: “Rose” and “Lion”."
    is_adding = each(true, false)
    if not is_adding { _ = atelier.give_picture("Lion") }
    atelier.approve_all()
    atelier.reza.send(atelier.requesting("Rose", "Move it."))
    before = atelier.plan()
    tab = atelier.open(atelier.master, "/openings/{atelier.painting("Lion").work.id}")
    tab.add_file("lion.png", "image/png", red_and_blue)
    for choice in ["Cancel", "Go ahead"] {
      expect atelier.plan() == before
      if is_adding {
        tab.type(css("article:last-child input[type=file]"), "lion.png")
      } else {
        tab.click("Remove the picture")
      }

      expect tab.is_visible(warning)
      tab.click(choice)
      wait(2s)
    }

    expect becomes_true(10s, () => atelier.approved() == "Youth Hunt Owl")
    expect atelier.standing("Rose").status is :asked_again(_)
  })
}

test "only a master changes a picture, only to a picture, and only before the release" {
  play(() => {
    atelier = with_five_paintings()
    _ = atelier.give_picture("Rose")
    master = atelier.master
    setting = atelier.setting_picture("Rose", red_and_blue)
    clearing = atelier.clearing_picture("Rose")
    not_a_picture = atelier.setting_picture("Rose", "<script>")
    expect atelier.reza.send(each(setting, clearing)) fails e and e.kind is :forbidden
    expect master.send(not_a_picture) fails e and e.message == "Choose a JPEG, PNG or WebP picture."

    atelier.approve_all()
    master.send(atelier.releasing())
    expect master.send(each(setting, clearing)) fails e and e.message.contains("has been released")
  })
}

test "a file that isn't a picture is explained" with test_tabs {
  play(() => {
    atelier = with_five_paintings()
    tab = atelier.open(atelier.master, "/openings/{atelier.painting("Hunt").work.id}")
    tab.add_file("hunt.png", "image/png", "not really")
    tab.type(css("input[type=file]"), "hunt.png")
    expect becomes_true(10s, () => tab.has_text(css("body"), "can't be read as a picture"))
  })
}
