// Follows “A first album” in README.md, step by step.
import test_tabs { css, open_tab }
import server/scenarios { becomes_true, checkpoint }
import ./main { play }
import ./screens { add_by_form, download, sign_in_by_form }
import ./users { mailed_code }

with scenarios, test_tabs

const readme: Str = embed "../README.md"

test "the steps in README.md lead to the spreadsheet that it shows" {
  play(() => {
    (office, since) = (open_tab("/"), checkpoint())
    sign_in_by_form(office, "master", "a-password")

    office.click("People")
    office.type("Name in English", "Reza")
    office.type("Their email", "reza@example.com")
    office.click("Invite")

    office.click("Albums")
    office.click("New album")
    office.type("Title in English", "Garden")
    office.click("Begin the album")
    for title in ["Rose", "Lion"] { add_by_form(office, title, "Reza", "One page") }
    add_by_form(office, "Hunt", "Reza", "Two pages")

    studio = open_tab("/reset#{mailed_code("reza", since)}", browser: "private")
    studio.type("Password", "a-password")
    studio.click("Set password")
    studio.click("Sign in with it")
    sign_in_by_form(studio, "reza", "a-password")
    studio.click(css(".shelf a"))
    studio.click("Approvals")
    for title in ["Rose", "Lion", "Hunt"] { studio.click("Approve {title}") }

    expect becomes_true(15s, () => office.is_enabled("Release"))
    office.click("Release")
    office.click("Release both editions")

    office.click("Page list")
    spreadsheet = download(office)
    expect readme.contains("{spreadsheet.name}:\n\n```\n{spreadsheet.lines().join("\n")}\n```")
  })
}
