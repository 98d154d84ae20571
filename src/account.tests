// Scenes get their users from `signed_in`, and from `invited` in people.tests.
import calls { ExportCall }
import test_tabs { BrowserTab, open_tab }
import server/scenarios { Checkpoint, TestClient, anonymous, as_user, becomes_true, last_as_reply }
import ./main { play }
import ./people { invited }

// Returns the code in the newest mail to them, which starts with a link that ends in it.
pub fn mailed_code(name: Str, since: Checkpoint) -> Text {
  to_them: Text = "MAIL {name.lower_ascii()}@example.com"
  expect becomes_true(20s, () => not since.outgoing_calls(to_them).is_empty())
  line = copy last_as_reply(since.outgoing_calls(to_them)).body.lines()[0]
  Text(line.cut('#').1 else line)
}

// The settings in `play` add a master, who is `signed_in("master")`.
pub fn signed_in(name: Str) -> TestClient {
  signing_in = Server.account.sign_in("{name}@example.com", "a-password")
  as_user(name).with_login(anonymous().post_call(signing_in))
}

pub fn renaming(person: TestClient, english: Str, persian: Str = "") -> ExportCall<Bilingual> {
  was = person.send(Server.account.me()).name
  Server.account.rename(Edit.of(was, Bilingual { english, persian }))
}

pub fn sign_in_by_form(tab: BrowserTab, name: Str, password: Str) {
  tab.type("Email", "{name}@example.com")
  tab.type("Password", password)
  tab.click("Sign in")
}

test "signing in takes the right password, which its owner can change" with scenarios, test_tabs {
  play(() => {
    (_, tab) = (invited("ann"), open_tab("/"))
    sign_in_by_form(tab, "ann", "a-wrong-one")
    expect tab.is_visible("Those details don't match an account.")
    sign_in_by_form(tab, "ann", "a-password")
    tab.visit("/account")
    tab.type("Current password", "a-password")
    tab.type("New password", "another-password")
    tab.click("Change password")
    expect tab.is_visible("Your password has been changed.")
  })
}

test "a painter gives their name in both languages" with scenarios, test_tabs {
  play(() => {
    (reza, _) = invited("reza")
    tab = reza.open_tab("/account")
    tab.type("Name in English", "Reza Abbasi")
    tab.type("Name in Persian", "رضا عباسی")
    tab.click("Save name")
    name = reza.send(Server.account.me()).name
    expect name == Bilingual { english: "Reza Abbasi", persian: "رضا عباسی" }
  })
}

test "signing out clears every tab" with scenarios, test_tabs {
  play(() => {
    (tab, _) = (open_tab("/"), invited("ann"))
    sign_in_by_form(tab, "ann", "a-password")
    expect tab.is_visible("Albums")
    open_tab("/").click("Sign out")
    expect tab.is_visible("Sign in") and not tab.is_visible("Albums")
  })
}
