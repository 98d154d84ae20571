import test_tabs { open_tab }
import server/scenarios
import ./main { play }
import ./screens { sign_in_by_form }
import ./users { invited }

test "signing in takes the right password, which its owner can change" with scenarios, test_tabs {
  play(() => {
    (_, tab) = (invited("ann"), open_tab("/"))
    sign_in_by_form(tab, "ann", "a-wrong-one")
    expect tab.is_visible("Those details don't match an account.")
    sign_in_by_form(tab, "ann", "a-password")
    tab.visit("/account")
    tab.type("Current password", "a-password")
    tab.type("New password", "another-password")
    tab.click("Change password")
    expect tab.is_visible("Your password has been changed.")
  })
}

test "a painter gives their name in both languages" with scenarios, test_tabs {
  play(() => {
    (reza, _) = invited("reza")
    tab = reza.open_tab("/account")
    tab.type("Name in English", "Reza Abbasi")
    tab.type("Name in Persian", "رضا عباسی")
    tab.click("Save name")
    name = reza.send(Server.account.me()).name
    expect name == Bilingual { english: "Reza Abbasi", persian: "رضا عباسی" }
  })
}

test "signing out clears every tab" with scenarios, test_tabs {
  play(() => {
    (tab, _) = (open_tab("/"), invited("ann"))
    sign_in_by_form(tab, "ann", "a-password")
    expect tab.is_visible("Albums")
    open_tab("/").click("Sign out")
    expect tab.is_visible("Sign in") and not tab.is_visible("Albums")
  })
}
