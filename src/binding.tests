// Changing an album's binding.
import tasks
import test_tabs { BrowserTab, css }
import server/scenarios { kill, start, wait }
import ../share/binding { Binding }
import ./albums { Plan }
import ./atelier { with_five_paintings, with_sewn_album }
import ./main { play }
import ./screens { drag }
import ./users { promoting }

with scenarios, test_tabs

test "a new album is loose leaves, and only a master changes that" {
  play(() => {
    atelier = with_five_paintings()
    expect atelier.reza.send(atelier.rebinding(:up_to_3)) fails e and e.kind is :forbidden
    expect atelier.plan().binding == :loose
    atelier.rebind(:up_to_3)
    kill()
    start([])
    expect atelier.plan().binding == :up_to_3
  })
}

test "a change of binding keeps every answer, and the history says from which to which" {
  play(() => {
    atelier = with_sewn_album()
    atelier.approve_all()
    atelier.sadiq.send(atelier.requesting("Lion", "Not last, please."))
    was = atelier.plan()
    for binding in [Binding.up_to_1, :up_to_1, :loose] {
      atelier.rebind(binding)
      expect atelier.plan() == Plan { ..was, binding }
    }

    (one, two) = ("Sewn in gatherings of up to 1 sheet", "Sewn in gatherings of up to 2 sheets")
    expect atelier.open(atelier.reza, "/history").texts(css(".deed"))[..3] == [
      "The master changed the binding from “{one}” to “Loose leaves”.",
      "The master changed the binding from “{two}” to “{one}”.",
      "Sadiq asked for a change to “Lion”.",
    ]
    expect atelier.open(atelier.sadiq, "/history?lang=fa").texts(css(".deed"))[0]
      == "استاد صحافی را از «دوخته در جزوه‌های حداکثر ۱ ورقی» به «برگ‌های جدا» تغییر داد."
  })
}

test "an answer that was sent before the binding changed is still accepted" {
  play(() => {
    atelier = with_sewn_album()
    approving = atelier.approving("Hunt")
    atelier.rebind(:up_to_1)
    atelier.sadiq.send(approving)
    expect atelier.approved() == "Hunt"
  })
}

test "a master can't change, release or delete a binding that they haven't seen" {
  play(() => {
    atelier = with_five_paintings()
    atelier.approve_all()
    master = atelier.master
    master.send(promoting(master, "sadiq"))
    stale_calls = [
      atelier.rebinding(:up_to_4),
      atelier.rebinding(:up_to_2),
      atelier.rebinding(:loose),
      atelier.releasing(),
      Server.albums.delete(atelier.contents()),
    ]
    atelier.sadiq.send(atelier.rebinding(:up_to_2))
    for call in stale_calls {
      expect master.send(call) fails e and e.code == "changed_elsewhere"
    }

    master.send(atelier.releasing())
    expect atelier.sadiq.send(atelier.rebinding(:loose)) fails e
      and e.message.contains("has been released")
    expect atelier.plan().binding == :up_to_2
  })
}

test "if two masters change the binding just as it's released, exactly one call succeeds" {
  play(() => {
    simulate(only: [], () => {
      atelier = with_sewn_album()
      atelier.approve_all()
      atelier.master.send(promoting(atelier.master, "sadiq"))
      sent = [
        (atelier.master, atelier.releasing()),
        (atelier.master, atelier.rebinding(:up_to_1)),
        (atelier.sadiq, atelier.rebinding(:loose)),
      ]
      were_saved = tasks.map_index(3, i => sent[i].0.post_call(sent[i].1).status() < 300)
      plan = atelier.plan()
      expect were_saved.count(it => it) == 1
      expect were_saved == [Binding.up_to_2, :up_to_1, :loose].map(it => plan.binding == it)
      expect were_saved[0] == (plan.released_at is not none)
    })
  })
}

fn choose(tab: BrowserTab, binding: Binding) { tab.click(css("input[value={binding.name}]")) }

test "the master sees what each binding would give, and saves one" {
  play(() => {
    atelier = with_sewn_album()
    atelier.approve_all()
    expect not atelier.open(atelier.reza).is_visible("Binding…")
    tab = atelier.open(atelier.master)
    tab.click("Binding…")
    expect tab.is_checked(css("input[value=up_to_2]"))
    expect tab.texts(css(".choice > *")) == [
      "Loose leaves",
      "8 pages · 1 blank · no gatherings",
      "Sewn in gatherings of up to 1 sheet",
      "12 pages · 5 blanks · 3 gatherings",
      "Sewn in gatherings of up to 2 sheets Current",
      "8 pages · 1 blank · 1 gathering",
      "Sewn in gatherings of up to 3 sheets",
      "8 pages · 1 blank · 1 gathering",
      "Sewn in gatherings of up to 4 sheets",
      "8 pages · 1 blank · 1 gathering",
    ]
    choose(tab, :loose)
    tab.click("Cancel")
    expect atelier.plan().binding == :up_to_2

    tab.click("Binding…")
    expect tab.is_checked(css("input[value=up_to_2]"))
    choose(tab, :up_to_1)
    tab.click("Save binding")
    expect tab.texts(css(".extent")) == ["4 paintings · 12 pages · 5 blanks"]

    // Their own change doesn't stop their release.
    tab.click("Release")
    tab.click("Release both editions")
    expect atelier.plan().released_at is not none and not tab.is_visible("Binding…")
  })
}

test "the dialog opens with the focus on the album's own binding" {
  play(() => {
    atelier = with_five_paintings()
    tab = atelier.open(atelier.master)
    for binding in [Binding.up_to_3, :loose, :up_to_1] {
      atelier.rebind(binding)
      wait(15s)
      tab.click("Binding…")
      expect tab.is_focused(css("input[value={binding.name}]"))
      choose(tab, :up_to_4)
      tab.click("Cancel")
    }
  })
}

test "a draft order outlasts a change of binding, whose counts are for the saved order" {
  play(() => {
    atelier = with_sewn_album()
    tab = atelier.open(atelier.master, "/paintings")
    for title in ["Dervish", "Youth"] { drag(tab, title, "down") }
    tab.click("Binding…")
    expect tab.has_text(css("dialog"), "These counts are for the saved order.")
    choose(tab, :loose)
    tab.click("Save binding")
    expect tab.count(css(".mark")) == 0
    tab.click("Save order")
    expect atelier.titles() == ["Hunt", "Youth", "Dervish", "Lion"]
  })
}

test "a master whose screen had another binding is stopped, until they've seen the new one" {
  play(() => {
    atelier = with_five_paintings()
    atelier.approve_all()
    atelier.master.send(promoting(atelier.master, "sadiq"))
    tab = atelier.open(atelier.master)
    (is_release, is_on_its_way) = (each(false, true), each(false, true))
    tab.click(if is_release { "Release" } else { "Binding…" })
    if not is_release { choose(tab, :up_to_4) }
    go_ahead = if is_release { "Release both editions" } else { "Save binding" }

    // The binding changes behind the dialog, or else while the call is on its way.
    if is_on_its_way {
      tab.set_network(:late_request(2s))
      tab.click(go_ahead)
    }

    atelier.sadiq.send(atelier.rebinding(:up_to_2))
    wait(15s)
    if not is_on_its_way { tab.click(go_ahead) }
    expect atelier.plan().binding == :up_to_2 and atelier.plan().released_at is none
    expect tab.has_text(css("body"), "changed since")
    expect tab.has_text(css(".binding"), "up to 2 sheets")

    if is_release { tab.click("Release") }
    tab.click(go_ahead)
    expect atelier.plan().binding == if is_release { Binding.up_to_2 } else { :up_to_4 }
    expect (atelier.plan().released_at is not none) == is_release
  })
}
