// Starts a scene on one of the stores that earlier builds wrote.
import server/scenarios { wait }
import ./albums
import ./atelier { Atelier }
import ./main { play_with_files }
import ./users { id_of, signed_in }

const shared_name = embed "fixtures/shared_name/"
const before_bindings = embed "fixtures/before_bindings/"
const before_odd_pages = embed "fixtures/before_odd_pages/"
const before_blank_check = embed "fixtures/before_blank_check/"

// This store is from when two people could take one name, and the history kept none. Reza and Sadiq
// are both called Reza there, and Leaver is disabled. In its one album, Reza's Rose faces Sadiq's
// Lion, and Reza has asked for a change.
pub fn play_on_old_data(scene: fn(Atelier)) { play_on_store(shared_name, "Garden", scene) }

// This one is from before albums had bindings. Garden has the five paintings of atelier.tests, and
// is released. Orchard has Youth, Dervish and Hunt, which are approved, and a request about Lion.
pub fn play_before_bindings(album_title: Str, scene: fn(Atelier)) {
  play_on_store(before_bindings, album_title, scene)
}

// This one is from when a lone painting was on the even page. Garden is the sewn album of
// atelier.tests, and is released. Orchard is loose leaves, with Youth, Nightingale, Dervish, Hunt
// and Lion. Dervish is approved, and there's a request about Lion.
pub fn play_before_odd_pages(album_title: Str, scene: fn(Atelier)) {
  play_on_store(before_odd_pages, album_title, scene)
}

// This one is from when a title or a name could print as nothing. Reza's English name is U+200E.
// Garden is released, with Sadiq's Iris, whose Persian title is U+200F, and Reza's Lion. Orchard's
// own Persian title is U+200F. It has those two, and one that's called U+00AD, all approved.
pub fn play_before_blank_check(album_title: Str, scene: fn(Atelier)) {
  play_on_store(before_blank_check, album_title, scene)
}

fn play_on_store(store: [(Str, [u8])], album_title: Str, scene: fn(Atelier)) {
  paths: List<Text> = store.map(((name, _)) => "data/{name}")
  play_with_files(List.filled_by(store.size, i => (paths[i][..], store[i].1)), () => {
    // A scene wrote the store, so for a day it would take this one's calls for repeats.
    wait(25h)
    master = signed_in("master")
    shelf = master.send(Server.albums.list())
    scene(Atelier {
      master,
      reza: signed_in("reza"),
      reza_id: id_of(master, "reza"),
      sadiq: signed_in("sadiq"),
      sadiq_id: id_of(master, "sadiq"),
      album_id: shelf.first_where(it => it.title.english == album_title)?.id
        else panic("not there"),
    })
  })
}
