// Nobody can take a name that another person has.
import calls { ExportCall }
import tasks
import test_tabs { css }
import server/scenarios { TestClient, anonymous, checkpoint, start, wait }
import ../share/bilingual { Bilingual }
import ./account
import ./atelier { Atelier, with_empty_album }
import ./main { play }
import ./old_stores { play_on_old_data }
import ./people
import ./reset
import ./users { mailed_code, renaming, signed_in, withdrawing }

with scenarios

const taken = "That name is taken. Please choose another."

fn name_of(person: TestClient) -> Bilingual { person.send(Server.account.me()).name }

fn inviting(name: Str, login: Str) -> ExportCall<()> {
  Server.people.invite(Bilingual { english: name }, "{login}@example.com")
}

// Sadiq has no Persian name.
fn with_reza_abbasi() -> Atelier {
  atelier = with_empty_album()
  _ = atelier.reza.send(renaming(atelier.reza, "Reza Abbasi", "رضا عباسی"))
  atelier
}

test "a name is refused if either edition would print it as it does another person's" {
  play(() => {
    Atelier { master, reza, .. } = with_reza_abbasi()
    for (english, persian) in [("reza  abbasi", ""), ("Ustad", "رضا عباسي"), ("Ustad", "Sadiq")] {
      expect master.send(renaming(master, english, persian)) fails e and e.message == taken
    }

    expect name_of(master) == Bilingual { english: "The master", persian: "استاد" }
    _ = master.send(renaming(master, "Reza Abbasi the Younger", "رضا عباسی کوچک"))
    expect name_of(master).english == "Reza Abbasi the Younger"
    _ = reza.send(renaming(reza, "Riza Abbasi", "رضا عباسی"))
    expect name_of(reza) == Bilingual { english: "Riza Abbasi", persian: "رضا عباسی" }
  })
}

test "disabled and invited people hold their names, and a withdrawn invitation frees one" {
  play(() => {
    Atelier { master, reza, sadiq_id, .. } = with_reza_abbasi()
    master.send(Server.people.set_disabled(sadiq_id, true))
    (everyone, since) = (master.send(Server.people.list()), checkpoint())
    expect master.send(inviting("Sadiq", "other")) fails e and e.message == taken
    wait(1m)
    expect master.send(Server.people.list()) == everyone and since.outgoing_calls("MAIL").is_empty()

    master.send(inviting("Muin", "muin"))
    (first_code, since_first) = (mailed_code("muin", since), checkpoint())
    master.send(inviting("Muin", "muin"))
    expect mailed_code("muin", since_first) != first_code
    expect reza.send(renaming(reza, "Muin")) fails e and e.message == taken
    master.send(withdrawing(master, "muin"))
    expect reza.send(renaming(reza, "Muin")).english == "Muin"
  })
}

test "a second invitation that's refused leaves the first one's link and name as they were" {
  play(() => {
    (master, since) = (with_reza_abbasi().master, checkpoint())
    master.send(inviting("Muin", "muin"))
    code = mailed_code("muin", since)
    expect master.send(inviting("Sadiq", "muin")) fails e and e.message == taken
    wait(1m)
    expect since.outgoing_calls("MAIL muin@example.com").size == 1
    anonymous().send(Server.reset.set_password(code, "a-password"))
    expect name_of(signed_in("muin")).english == "Muin"
  })
}

test "if several people ask for one name at once, exactly one of them gets it" {
  play(() => {
    Atelier { master, reza, sadiq, .. } = with_reza_abbasi()
    (for_reza, for_sadiq) = (renaming(reza, "Afzal"), renaming(sadiq, "Afzal"))
    caller_count = each(2, 3)
    replies = simulate(only: [], () => tasks.map_index(caller_count, i => match i {
      0 => reza.post_call(for_reza)
      1 => sadiq.post_call(for_sadiq)
      else => master.post_call(inviting("Afzal", "afzal"))
    }))

    expect replies.count(reply => reply.status() < 300) == 1
    expect replies.count(reply => reply.contains(taken)) == caller_count - 1
    expect master.send(Server.people.list()).count(it => it.name.english == "Afzal") == 1
  })
}

test "people who already share a name can keep it, but can't take it back or spread it" {
  play_on_old_data(atelier => {
    reza = atelier.reza
    _ = reza.send(renaming(reza, "Reza"))
    _ = reza.send(renaming(reza, "REZA", "رضا"))
    expect reza.send(renaming(reza, "Reza")) fails e and e.message == taken
    _ = reza.send(renaming(reza, "Aqa", "رضا"))
    expect reza.send(renaming(reza, "Reza", "رضا")) fails e and e.message == taken
    expect atelier.master.send(inviting("Leaver", "other")) fails e and e.message == taken
  })
}

test "a master who is added by the settings starts as “The master”, though another has that name" {
  play(() => {
    start(["ADMIN_EMAIL=second@example.com"])
    second = signed_in("second")
    expect name_of(second) == Bilingual { english: "The master", persian: "استاد" }
    expect name_of(signed_in("master")) == name_of(second)
  })
}

test "both forms say that a name is taken, in the reader's language, and keep what was typed"
    with test_tabs {
  play(() => {
    master = with_reza_abbasi().master
    (language, english_label, persian_label, message) = each(
      ("en", "Name in English", "Name in Persian", taken),
      ("fa", "نام به انگلیسی", "نام به فارسی", "این نام را کس دیگری دارد. نام دیگری برگزینید."),
    )
    screen = each("account", "people")
    tab = master.open_tab("/{screen}?lang={language}")
    if screen == "people" { tab.type(css("[name=email]"), "muin@example.com") }
    tab.type(english_label, "Ustad")
    tab.type(persian_label, "رضا عباسي")
    tab.click(css("form button.primary"))
    expect tab.texts(css("form .form-error")) == [message]
    expect tab.value(english_label) == "Ustad" and tab.value(persian_label) == "رضا عباسي"
    if screen == "people" { expect tab.value(css("[name=email]")) == "muin@example.com" }

    tab.type(persian_label, "استاد رضا")
    tab.click(css("form button.primary"))
    expect master.send(Server.people.list()).any(it => it.name.persian == "استاد رضا")
  })
}
