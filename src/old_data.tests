// These scenes start on a store that an earlier build wrote, when two people could take one name
// and the history kept none. Reza and Sadiq are both called Reza there, and Leaver is disabled. In
// its one album, Reza's Rose faces Sadiq's Lion, and Reza has asked for a change.
import test_tabs { css }
import server/scenarios { wait }
import ./account { renaming, signed_in }
import ./albums
import ./atelier { Atelier }
import ./main { play_with_files }
import ./people { enabling, id_of }

with scenarios, test_tabs

const state_0: [u8] = embed "fixtures/shared_name/state.0"
const state_1: [u8] = embed "fixtures/shared_name/state.1"
const state_end: [u8] = embed "fixtures/shared_name/state.end"

pub fn play_on_old_data(scene: fn(Atelier)) {
  files: [(Str, [u8])] = [
    ("data/state.0", state_0),
    ("data/state.1", state_1),
    ("data/state.end", state_end),
  ]
  play_with_files(files, () => {
    // A scene wrote the store, so for a day it would take this one's calls for repeats.
    wait(25h)
    master = signed_in("master")
    scene(Atelier {
      master,
      reza: signed_in("reza"),
      reza_id: id_of(master, "reza"),
      sadiq: signed_in("sadiq"),
      sadiq_id: id_of(master, "sadiq"),
      album_id: master.send(Server.albums.list())[0].id,
    })
  })
}

test "two painters who share a name can approve, and their album keeps its history and is released" {
  play_on_old_data(atelier => {
    atelier.approve_all()
    atelier.master.send(atelier.releasing())
    expect atelier.plan().painters.values().map(name => name.english) == ["Reza", "Reza"]
    expect atelier.open(atelier.sadiq, "/history").texts(css(".deed")) == [
      "The master released both editions.",
      "Reza approved “Lion”.",
      "Reza approved “Rose”.",
      "Reza asked for a change to “Rose”.",
      "The master edited “Lion”.",
      "The master added “Lion”.",
      "The master added “Rose”.",
      "The master began the album “Garden”.",
    ]
  })
}

test "an entry that was saved with no name follows its author's, and a new one doesn't" {
  play_on_old_data(atelier => {
    atelier.reza.send(atelier.approving("Rose"))
    _ = atelier.reza.send(renaming(atelier.reza, "Aqa"))
    expect atelier.open(atelier.sadiq, "/history").texts(css(".deed"))[..2]
      == ["Reza approved “Rose”.", "Aqa asked for a change to “Rose”."]
  })
}

test "someone who was disabled before accounts had revisions can be enabled" {
  play_on_old_data(atelier => {
    atelier.master.send(enabling(atelier.master, "leaver"))
    expect signed_in("leaver").send(Server.account.me()).name.english == "Leaver"
  })
}
