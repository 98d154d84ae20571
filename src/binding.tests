// Changing an album's binding.
import tasks
import test_tabs { css }
import server/scenarios { kill, start }
import ../share/binding { Binding }
import ./albums { Plan }
import ./atelier { with_five_paintings, with_sewn_album }
import ./main { play }
import ./people { promoting }

with scenarios, test_tabs

test "a new album is loose leaves, and only a master changes that" {
  play(() => {
    atelier = with_five_paintings()
    expect atelier.reza.send(atelier.rebinding(:up_to_3)) fails e and e.kind is :forbidden
    expect atelier.plan().binding == :loose
    atelier.rebind(:up_to_3)
    kill()
    start([])
    expect atelier.plan().binding == :up_to_3
  })
}

test "a change of binding keeps every answer, and the history says from which to which" {
  play(() => {
    atelier = with_sewn_album()
    atelier.approve_all()
    atelier.sadiq.send(atelier.requesting("Lion", "Not last, please."))
    was = atelier.plan()
    for binding in [Binding.up_to_1, :up_to_1, :loose] {
      atelier.rebind(binding)
      expect atelier.plan() == Plan { ..was, binding }
    }

    (one, two) = ("Sewn in gatherings of up to 1 sheet", "Sewn in gatherings of up to 2 sheets")
    expect atelier.open(atelier.reza, "/history").texts(css(".deed"))[..3] == [
      "The master changed the binding from “{one}” to “Loose leaves”.",
      "The master changed the binding from “{two}” to “{one}”.",
      "Sadiq asked for a change to “Lion”.",
    ]
    expect atelier.open(atelier.sadiq, "/history?lang=fa").texts(css(".deed"))[0]
      == "استاد صحافی را از «دوخته در جزوه‌های حداکثر ۱ ورقی» به «برگ‌های جدا» تغییر داد."
  })
}

test "an answer that was sent before the binding changed is still accepted" {
  play(() => {
    atelier = with_sewn_album()
    approving = atelier.approving("Hunt")
    atelier.rebind(:up_to_1)
    atelier.sadiq.send(approving)
    expect atelier.approved() == "Hunt"
  })
}

test "a master can't change, release or delete a binding that they haven't seen" {
  play(() => {
    atelier = with_five_paintings()
    atelier.approve_all()
    master = atelier.master
    master.send(promoting(master, "sadiq"))
    stale_calls = [
      atelier.rebinding(:up_to_4),
      atelier.rebinding(:up_to_2),
      atelier.rebinding(:loose),
      atelier.releasing(),
      Server.albums.delete(atelier.contents()),
    ]
    atelier.sadiq.send(atelier.rebinding(:up_to_2))
    for call in stale_calls {
      expect master.send(call) fails e and e.code == "changed_elsewhere"
    }

    master.send(atelier.releasing())
    expect atelier.sadiq.send(atelier.rebinding(:loose)) fails e
      and e.message.contains("has been released")
    expect atelier.plan().binding == :up_to_2
  })
}

test "if two masters change the binding just as it's released, exactly one call succeeds" {
  play(() => {
    simulate(only: [], () => {
      atelier = with_sewn_album()
      atelier.approve_all()
      atelier.master.send(promoting(atelier.master, "sadiq"))
      sent = [
        (atelier.master, atelier.releasing()),
        (atelier.master, atelier.rebinding(:up_to_1)),
        (atelier.sadiq, atelier.rebinding(:loose)),
      ]
      were_saved = tasks.map_index(3, i => sent[i].0.post_call(sent[i].1).status() < 300)
      plan = atelier.plan()
      expect were_saved.count(it => it) == 1
      expect were_saved == [Binding.up_to_2, :up_to_1, :loose].map(it => plan.binding == it)
      expect were_saved[0] == (plan.released_at is not none)
    })
  })
}
