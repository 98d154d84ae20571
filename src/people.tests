import calls { ExportCall }
import tasks
import test_tabs { BrowserTab }
import server/scenarios { anonymous, checkpoint, kill, start, wait }
import ./account
import ./main { play }
import ./people
import ./reset
import ./users {
  account_of, enabling, id_of, invited, mailed_code, promoting, signed_in, withdrawing,
}

test "a master invites someone, promotes, demotes and disables them" with scenarios, test_tabs {
  play(() => {
    (office, since) = (signed_in("master").open_tab("/"), checkpoint())
    office.click("People")
    office.type("Name in English", "Ann")
    office.type("Their email", "ann@example.com")
    office.click("Invite")
    anonymous().send(Server.reset.set_password(mailed_code("ann", since), "a-password"))

    ann = signed_in("ann")
    office.click("Manage ann@example.com")
    office.click("Make a master")
    expect ann.send(Server.people.list()).size == 2
    office.click("Manage ann@example.com")
    office.click("Make a painter")
    expect ann.send(Server.people.list()) fails e and e.kind is :forbidden
    office.click("Manage ann@example.com")
    office.click("Disable")
    expect ann.send(Server.people.list()) fails e and e.kind is :signed_out
  })
}

test "a painter can't invite anyone, give a role or disable someone" with scenarios {
  play(() => {
    ((ann, ann_id), (_, bo_id)) = (invited("ann"), invited("bo"))
    inviting = Server.people.invite(Bilingual { english: "Cy" }, "cy@example.com")
    expect ann.send(inviting) fails e and e.kind is :forbidden
    expect ann.send(Server.people.set_role(ann_id, :master)) fails e and e.kind is :forbidden
    expect ann.send(Server.people.set_disabled(bo_id, true)) fails e and e.kind is :forbidden
  })
}

test "a master can disable another, even the first, but not themselves" with scenarios {
  play(() => {
    ((ann, ann_id), first) = (invited("ann", :master), signed_in("master"))
    ann.send(Server.people.set_disabled(id_of(ann, "master"), true))
    expect first.send(Server.people.list()) fails e and e.kind is :signed_out
    expect ann.send(Server.people.set_disabled(ann_id, true)) fails e and e.kind is :forbidden
  })
}

test "if two masters demote each other at once, one is left" with scenarios {
  play(() => {
    ((ann, ann_id), first) = (invited("ann", :master), signed_in("master"))
    sent = [
      (ann, Server.people.set_role(id_of(ann, "master"), :painter)),
      (first, Server.people.set_role(ann_id, :painter)),
    ]
    replies = simulate(only: [], () => tasks.map_index(2, i => sent[i].0.post_call(sent[i].1)))
    expect replies.count(reply => reply.status() < 300) == 1
  })
}

const look_again = "This account has changed since you saw it. Please look at it again."

fn choose(tab: BrowserTab, name: Str, action: Str) {
  tab.click("Manage {name}@example.com")
  tab.click(action)
}

fn can_sign_in(name: Str) -> Bool {
  anonymous().post_call(Server.account.sign_in("{name}@example.com", "a-password")).status() < 300
}

test "a held-up Enable doesn't undo a later Disable" with scenarios, test_tabs {
  play(() => {
    (first, other) = (signed_in("master"), invited("ann", :master).0)
    first.send(Server.people.set_disabled(invited("Sadiq").1, true))
    (slow_tab, other_tab) = (first.open_tab("/people"), other.open_tab("/people"))
    slow_tab.set_network(:late_request(2s))
    choose(slow_tab, "sadiq", "Enable")
    choose(other_tab, "sadiq", "Enable")
    choose(other_tab, "sadiq", "Disable")
    wait(5s)
    expect not can_sign_in("sadiq")
    expect slow_tab.is_visible(look_again)

    choose(slow_tab, "sadiq", "Enable")
    expect can_sign_in("sadiq")
  })
}

test "a held-up promotion doesn't undo a later demotion" with scenarios, test_tabs {
  play(() => {
    (first, other, _) = (signed_in("master"), invited("ann", :master).0, invited("Reza"))
    (slow_tab, other_tab) = (first.open_tab("/people"), other.open_tab("/people"))
    slow_tab.set_network(:late_request(2s))
    choose(slow_tab, "reza", "Make a master")
    choose(other_tab, "reza", "Make a master")
    choose(other_tab, "reza", "Make a painter")
    wait(5s)
    expect account_of(first, "reza").role is :painter
    expect slow_tab.is_visible(look_again)

    choose(slow_tab, "reza", "Make a master")
    expect account_of(first, "reza").role is :master
  })
}

test "a held-up withdrawal doesn't erase a later Disable" with scenarios, test_tabs {
  play(() => {
    (first, other) = (signed_in("master"), invited("ann", :master).0)
    inviting = Server.people.invite(Bilingual { english: "Muin" }, "muin@example.com")
    first.send(inviting)
    tab = first.open_tab("/people")
    tab.set_network(:late_request(2s))
    choose(tab, "muin", "Withdraw the invitation")
    other.send(Server.people.set_disabled(id_of(other, "muin"), true))
    wait(5s)
    expect tab.is_visible(look_again) and account_of(first, "muin").is_disabled
    expect first.send(inviting) fails _

    expect tab.is_visible("Disabled")
    choose(tab, "muin", "Withdraw the invitation")
    expect first.send(Server.people.list()).all(person => person.email != "muin@example.com")
  })
}

test "a master who reads Persian is told in Persian to look again" with scenarios, test_tabs {
  play(() => {
    (master, (_, id)) = (signed_in("master"), invited("Reza"))
    tab = master.open_tab("/people?lang=fa")
    tab.set_network(:late_request(2s))
    tab.click("مدیریت reza@example.com")
    tab.click("تغییر نقش به استاد")
    master.send(Server.people.set_disabled(id, true))
    wait(5s)
    expect tab.is_visible("این حساب از وقتی آن را دیدید تغییر کرده است. لطفاً دوباره نگاه کنید.")
  })
}

test "Disable and “Make a painter” work from an old screen" with scenarios, test_tabs {
  play(() => {
    (first, other, _) = (signed_in("master"), invited("ann", :master).0, invited("Sadiq", :master))
    (old_tab, other_tab) = (first.open_tab("/people"), other.open_tab("/people"))
    (action, opposite) = each(("Disable", "Enable"), ("Make a painter", "Make a master"))
    old_tab.set_network(:late_request(2s))
    choose(old_tab, "sadiq", action)
    choose(other_tab, "sadiq", action)
    choose(other_tab, "sadiq", opposite)
    wait(5s)
    expect can_sign_in("sadiq") == (action != "Disable")
    expect (account_of(first, "sadiq").role is :master) == (action == "Disable")
  })
}

test "a Disable that's about to be pressed doesn't turn into an Enable" with scenarios, test_tabs {
  play(() => {
    (first, other, (_, sadiq_id)) =
      (signed_in("master"), invited("ann", :master).0, invited("Sadiq"))
    tab = first.open_tab("/people")
    tab.click("Manage sadiq@example.com")
    tab.press("end")
    expect tab.is_focused("Disable")
    other.send(Server.people.set_disabled(sadiq_id, true))
    wait(5s)
    tab.press("enter")
    expect not can_sign_in("sadiq") and account_of(first, "sadiq").role is :painter
  })
}

type Decision = enable | disable | promote | demote

// A decision may repeat the one before, as when two masters both disable someone.
test "after any decision, no Enable or promotion from an earlier screen works" (
  decisions: [Decision; 5],
) with scenarios {
  play(() => {
    (master, (_, id), _) = (signed_in("master"), invited("Sadiq"), invited("Reza"))
    for_someone_else = promoting(master, "reza")

    // A page from before accounts had revisions sends none.
    var held_up: List<ExportCall<()>> = [
      Server.people.set_disabled(id, false),
      Server.people.set_role(id, :master),
    ]
    var is_disabled = false, is_master = false
    for i, decision in decisions {
      (enable, promote) = (enabling(master, "sadiq"), promoting(master, "sadiq"))
      held_up.extend([enable, promote])
      master.send(match decision {
        :enable => enable
        :disable => Server.people.set_disabled(id, true)
        :promote => promote
        :demote => Server.people.set_role(id, :painter)
      })

      if decision is :enable | :disable { is_disabled = decision is :disable }
      if decision is :promote | :demote { is_master = decision is :promote }
      if i == 2 {
        kill()
        start([])
      }

      for late in held_up { expect master.send(late) fails e and e.message == look_again }
      expect can_sign_in("sadiq") != is_disabled
      expect (account_of(master, "sadiq").role is :master) == is_master
    }

    master.send(for_someone_else)
  })
}

test "after any decision, no withdrawal from an earlier screen works" with scenarios {
  play(() => {
    master = signed_in("master")
    master.send(Server.people.invite(Bilingual { english: "Muin" }, "muin@example.com"))
    id = id_of(master, "muin")

    // A page from before withdrawals had revisions sends none.
    var held_up: List<ExportCall<()>> = [Server.people.withdraw(id)]
    for _ in 0..2 {
      held_up.push(withdrawing(master, "muin"))
      master.send(match each(Decision.all) {
        :enable => enabling(master, "muin")
        :disable => Server.people.set_disabled(id, true)
        :promote => promoting(master, "muin")
        :demote => Server.people.set_role(id, :painter)
      })

      for late in held_up { expect master.send(late) fails e and e.message == look_again }
    }

    master.send(withdrawing(master, "muin"))
    expect master.send(Server.people.list()).size == 1
  })
}

test "if a master enables someone just as another disables them, they end up disabled"
    with scenarios {
  play(() => {
    (first, other, (_, id)) = (signed_in("master"), invited("ann", :master).0, invited("Sadiq"))
    first.send(Server.people.set_disabled(id, true))
    sent = [(first, enabling(first, "sadiq")), (other, Server.people.set_disabled(id, true))]
    replies = simulate(only: [], () => tasks.map_index(2, i => sent[i].0.post_call(sent[i].1)))
    expect replies[1].status() < 300 and not can_sign_in("sadiq")
  })
}

test "a new invitation, a mailed link or a restart lets nobody back in" with scenarios {
  play(() => {
    ((ann, _), since) = (invited("ann", :master), checkpoint())
    inviting = Server.people.invite(Bilingual { english: "Muin" }, "muin@example.com")
    ann.send(inviting)
    anonymous().send(Server.reset.send_link("master@example.com"))
    for name in ["muin", "master"] {
      code = mailed_code(name, since)
      ann.send(Server.people.set_role(id_of(ann, name), :painter))
      ann.send(Server.people.set_disabled(id_of(ann, name), true))
      expect anonymous().send(Server.reset.set_password(code, "a-password")) fails _
    }

    expect ann.send(inviting) fails _
    start([])  // The settings still name the first master.
    for name in ["muin", "master"] {
      expect account_of(ann, name).is_disabled and account_of(ann, name).role is :painter
    }
  })
}
