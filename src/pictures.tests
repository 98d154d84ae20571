import calls { ExportCall, Seen }
import test_tabs { BrowserTab, css }
import server/scenarios { anonymous, becomes_true, wait }
import ./albums
import ./atelier { Atelier, with_five_paintings }
import ./main { play }
import ./pictures

with scenarios

pub const red_and_blue: [u8] = embed "fixtures/red_and_blue.png"

pub fn upload_of(bytes: [u8]) -> calls.Upload<5_000_000> {
  calls.Upload { client_file_name: "a.png", client_content_type: "image/png", bytes }
}

pub fn setting_picture(atelier: Atelier, title: Str, bytes: [u8]) -> ExportCall<()> {
  work = atelier.painting(title).work
  Server.pictures.set(
    atelier.album_id,
    work.id,
    work.picture_id,
    atelier.answer_ids(),
    upload_of(bytes),
  )
}

pub fn clearing_picture(atelier: Atelier, title: Str) -> ExportCall<()> {
  Server.pictures.clear(atelier.album_id, Seen.of(atelier.painting(title)), atelier.answer_ids())
}

// Returns the picture's address.
pub fn give_picture(atelier: Atelier, title: Str) -> Text {
  atelier.master.send(setting_picture(atelier, title, red_and_blue))
  "/pictures/{atelier.album_id}/{atelier.painting(title).work.picture_id else ""}"
}

// Measures, in a real browser, that each page's frame shows its own side of a two-page picture.
pub fn has_halves_in_place(tab: BrowserTab, edition: Str) -> Bool {
  [left, left_picture, right, right_picture] = [
    ".left .frame", ".left img", ".right .frame", ".right img",
  ].map(part => tab.bounding_box(css(".{edition} {part}"))) else return false
  gutter = right.x
  is_near(left.x + left.width, gutter)
    and is_near(left_picture.x + left_picture.width / 2.0, gutter)
    and is_near(right_picture.x + right_picture.width / 2.0, gutter)
}

// A line is drawn down the gutter, which takes a pixel.
fn is_near(x: F64, other: F64) -> Bool { (x - other).abs() < 2.0 }

test "an uploaded picture has its left half on the left in both editions" with test_tabs {
  play(() => {
    atelier = with_five_paintings()
    tab = atelier.open(atelier.master, "/openings/{atelier.painting("Hunt").work.id}")
    tab.add_file("hunt.png", "image/png", red_and_blue)
    tab.type(css("input[type=file]"), "hunt.png")
    expect becomes_true(10s, () => tab.is_visible("Look closely"))
    expect has_halves_in_place(tab, "english") and has_halves_in_place(tab, "persian")
    tab.click("Remove the picture")
    expect atelier.painting("Hunt").work.picture_id is none
  })
}

test "a new picture asks its painter and its neighbor again, and the old one is deleted" {
  play(() => {
    atelier = with_five_paintings()
    first = give_picture(atelier, "Rose")
    atelier.approve_all()
    second = give_picture(atelier, "Rose")
    expect atelier.approved() == "Youth Hunt Owl"
    expect atelier.sadiq.get(first).status() == 404 and atelier.sadiq.get(second).status() == 200
    expect anonymous().get(second).status() == 401

    if each(true, false) {
      atelier.master.send(atelier.removing("Rose"))
    } else {
      atelier.master.send(Server.albums.delete(atelier.contents()))
    }

    expect atelier.sadiq.get(second).status() == 404
  })
}

test "an edit keeps a painting's picture, and a picture that hasn't been seen isn't removed" {
  play(() => {
    atelier = with_five_paintings()
    _ = give_picture(atelier, "Rose")
    clearing = clearing_picture(atelier, "Rose")
    picture = give_picture(atelier, "Rose")
    expect atelier.master.send(clearing) fails e and e.code == "changed_elsewhere"
    _ = atelier.master.send(atelier.updating("Rose", (edit it) => it.span = :two_pages))
    expect atelier.sadiq.get(picture).status() == 200
  })
}

test "of two changes to the picture that a master saw, only the first to arrive is saved" {
  play(() => {
    atelier = with_five_paintings()
    var changes: List<ExportCall<()>> = [setting_picture(atelier, "Rose", red_and_blue)]
    if each(false, true) {
      _ = give_picture(atelier, "Rose")
      changes = [setting_picture(atelier, "Rose", red_and_blue), clearing_picture(atelier, "Rose")]
    }

    to_neighbor = setting_picture(atelier, "Lion", red_and_blue)
    atelier.master.send(changes[each(0..changes.size)])
    saved = atelier.painting("Rose")
    _ = atelier.master.post_call(changes[each(0..changes.size)])
    expect atelier.painting("Rose") == saved

    // Another painting's picture can be on its way at the same time.
    atelier.master.send(to_neighbor)
  })
}

test "an upload that arrives late doesn't replace a newer picture" with test_tabs {
  play(() => {
    atelier = with_five_paintings()
    tab = atelier.open(atelier.master, "/openings/{atelier.painting("Hunt").work.id}")
    tab.add_file("hunt.png", "image/png", red_and_blue)
    tab.set_network(:late_request(5s))
    tab.type(css("input[type=file]"), "hunt.png")
    newer = give_picture(atelier, "Hunt")
    wait(20s)
    expect atelier.master.get(newer).status() == 200
    expect tab.has_text(css("body"), "This painting's picture has changed since you saw it.")

    tab.type(css("input[type=file]"), "hunt.png")
    expect becomes_true(10s, () => atelier.master.get(newer).status() == 404)
  })
}

test "the master is asked before a picture that's added or removed undoes an answer"
    with test_tabs {
  play(() => {
    atelier = with_five_paintings()
    warning = "2 paintings will have to be approved again: “Rose” and “Lion”."
    is_adding = each(true, false)
    if not is_adding { _ = give_picture(atelier, "Lion") }
    atelier.approve_all()
    atelier.reza.send(atelier.requesting("Rose", "Move it."))
    before = atelier.plan()
    tab = atelier.open(atelier.master, "/openings/{atelier.painting("Lion").work.id}")
    tab.add_file("lion.png", "image/png", red_and_blue)
    for choice in ["Cancel", "Go ahead"] {
      expect atelier.plan() == before
      if is_adding {
        tab.type(css("article:last-child input[type=file]"), "lion.png")
      } else {
        tab.click("Remove the picture")
      }

      expect tab.is_visible(warning)
      tab.click(choice)
      wait(2s)
    }

    expect becomes_true(10s, () => atelier.approved() == "Youth Hunt Owl")
    expect atelier.standing("Rose").status is :asked_again(_)
  })
}

test "only a master changes a picture, only to a picture, and only before the release" {
  play(() => {
    atelier = with_five_paintings()
    _ = give_picture(atelier, "Rose")
    master = atelier.master
    setting = setting_picture(atelier, "Rose", red_and_blue)
    clearing = clearing_picture(atelier, "Rose")
    not_a_picture = setting_picture(atelier, "Rose", "<script>")
    expect atelier.reza.send(each(setting, clearing)) fails e and e.kind is :forbidden
    expect master.send(not_a_picture) fails e and e.message == "Choose a JPEG, PNG or WebP picture."

    atelier.approve_all()
    master.send(atelier.releasing())
    expect master.send(each(setting, clearing)) fails e and e.message.contains("has been released")
  })
}

test "a file that isn't a picture is explained" with test_tabs {
  play(() => {
    atelier = with_five_paintings()
    tab = atelier.open(atelier.master, "/openings/{atelier.painting("Hunt").work.id}")
    tab.add_file("hunt.png", "image/png", "not really")
    tab.type(css("input[type=file]"), "hunt.png")
    expect becomes_true(10s, () => tab.has_text(css("body"), "can't be read as a picture"))
  })
}
