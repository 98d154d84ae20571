import calls { Edit, Seen }
import server/access_test { Customer }
import server/scenarios { TestClient, anonymous }
import server/two_worlds
import ../share/bilingual { Bilingual }
import ../share/binding { Binding }
import ../share/details { Details }
import ../share/placement { AnswerId }
import ./albums
import ./atelier { red_and_blue, upload_of, with_five_paintings }
import ./main { play }
import ./paintings
import ./people
import ./pictures
import ./users { enabling, id_of, invited, promoting, signed_in, withdrawing }

// This fails if a painter can see or change what's another's, or use what's only for masters. It
// finds each export by itself.
test "each route keeps users apart" with scenarios {
  set_time_limit(5m)
  access_test.run(play, set_up_users, [
    :shared("/_calls/reset/*"),
    :shared("/_calls/albums/list"),
    :shared("/_calls/albums/plan"),
    :shared("/_calls/history/list"),
    :shared("GET /pictures/:album_id/:id"),
  ])
}

// The test above lets a `:shared` route send anything. This one plays a scene twice, changing only
// a secret, and fails if any route then sends an outsider something different.
test "only a master can tell what a painter's email address is" with scenarios {
  set_time_limit(5m)
  two_worlds.run(play, worlds => {
    (master, (bo, bo_id), name) = (signed_in("master"), invited("bo"), Bilingual { english: "Ann" })
    _ = worlds.secretly_either(
      owner: master,
      outsiders: [bo, anonymous()],
      () => master.post_call(Server.people.invite(name, "ann@example.com")),
      () => master.post_call(Server.people.invite(name, "amy@example.com")),
    )
    try_an_upload([bo, anonymous()], "album", "painting")

    // two_worlds finds no arguments for these by itself.
    for outsider in [bo, anonymous()] {
      _ = outsider.post_call(Server.people.set_role(bo_id, :master, 0))
      _ = outsider.post_call(Server.people.withdraw(bo_id, 0))
    }
  })
}

test "other painters can't tell what a request for a change says" with scenarios {
  set_time_limit(5m)
  two_worlds.run(play, worlds => {
    atelier = with_five_paintings()
    _ = worlds.secretly_either(
      owner: atelier.reza,
      outsiders: [atelier.sadiq, anonymous()],
      () => atelier.reza.post_call(atelier.requesting("Rose", "That lion is clumsy.")),
      () => atelier.reza.post_call(atelier.requesting("Rose", "Too near the front.")),
    )
    try_an_upload([atelier.sadiq, anonymous()], atelier.album_id, atelier.painting("Rose").work.id)
  })
}

// two_worlds can't make up a file, so each outsider sends one in the scene.
fn try_an_upload(outsiders: [TestClient], album_id: Str, painting_id: Str) {
  for outsider in outsiders {
    _ = outsider.post_call(
      Server.pictures.set(album_id, painting_id, none, [], upload_of(red_and_blue))
    )
  }
}

// This is called for each of two painters, on one server.
fn set_up_users(name: Str) -> Customer {
  ((painter, painter_id), (signed_out, _), master) =
    (invited(name), invited("old-{name}"), signed_in("master"))
  expect signed_out.post("/_calls/sign_out", "").status() == 204
  (leaver, leaver_id) = invited("left-{name}")
  master.send(Server.people.invite(Bilingual { english: "New" }, "new-{name}@example.com"))
  new_id = id_of(master, "new-{name}")
  master.send(promoting(master, "left-{name}"))
  master.send(Server.people.set_disabled(leaver_id, true))
  master.send(Server.people.set_disabled(new_id, true))
  master.send(enabling(master, "new-{name}"))
  withdrawal = withdrawing(master, "new-{name}")
  album_id = master.send(Server.albums.begin(Bilingual { english: "The album of {name}" }))
  details = Details { title: Bilingual { english: "A painting by {name}" }, painter_id }
  painting_id = master.send(Server.paintings.add(album_id, [], details))
  ids: List<Text> = [painting_id, master.send(Server.paintings.add(album_id, [], details))]
  warned = ids.map(id => AnswerId { painting_id: id, revision: 0 })
  widening = Edit.of(details, Details { ..details, span: :two_pages })
  _ = master.send(Server.paintings.update(album_id, painting_id, warned, widening))
  upload = upload_of(red_and_blue)
  for _ in 0..2 {
    replaced_id = master.send(Server.albums.plan(album_id)).paintings[0].work.picture_id
    master.send(Server.pictures.set(album_id, painting_id, replaced_id, warned, upload))
  }

  master.send(Server.paintings.reorder(album_id, Seen.of(ids), ids.reversed(), warned))
  master.send(Server.albums.set_binding(album_id, Seen.of(Binding.loose), :up_to_2))
  master.send(withdrawal)
  Customer {
    people: [painter],
    staff: [copy master],
    staff_only: [
      "/_calls/people/*", "/_calls/paintings/*", "/_calls/pictures/*", "/_calls/reminders/*",
      "/_calls/albums/begin", "/_calls/albums/rename", "/_calls/albums/release",
      "/_calls/albums/delete", "/_calls/albums/set_binding",
    ],
    refused: [(signed_out, only_for_members), (leaver, only_for_members)],
  }
}

const only_for_members =
  "/* except /_calls/account/sign_in /_calls/reset/* /_calls/sign_out /_calls/session /healthz"
