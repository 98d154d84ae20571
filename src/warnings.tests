// A change may undo only the answers that the master was warned of, however late one arrives.
import test_tabs { css }
import server/scenarios { wait }
import ./atelier { with_five_paintings }
import ./main { play }

with scenarios, test_tabs

const refusal = "That would undo an answer that you weren't warned of."

test "an approval that arrives while the master reads a warning isn't undone unannounced" {
  play(() => {
    atelier = with_five_paintings()
    tab = atelier.open(atelier.master, "/paintings")
    tab.click("Remove Rose")
    atelier.sadiq.send(atelier.approving("Lion"))
    wait(15s)
    expect tab.is_visible("No painter will have to answer again.")
    tab.click("Remove")
    expect atelier.approved() == "Lion" and tab.has_text(css("body"), refusal)

    tab.click("Remove Rose")
    expect tab.is_visible("1 painting will have to be approved again: “Lion”.")
    tab.click("Remove")
    expect atelier.titles() == ["Lion", "Youth", "Hunt", "Owl"]
  })
}
