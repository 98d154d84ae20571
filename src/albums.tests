import test_tabs { css }
import server/scenarios { anonymous }
import ./main { play }
import ./users { invited, signed_in }

test "the master begins albums, and everyone sees them, newest first" with scenarios, test_tabs {
  play(() => {
    (office, studio) = (signed_in("master").open_tab("/"), invited("reza").0.open_tab("/"))
    expect studio.is_visible("The master hasn't begun an album yet.")
    expect not studio.is_visible("New album")
    for title in ["Roses", "Tulips"] {
      office.visit("/")
      office.click("New album")
      office.type("Title in English", title)
      office.click("Begin the album")
    }

    studio.reload()
    expect studio.texts(css(".shelf h2")) == ["Tulips", "Roses"]
  })
}

test "a painter can't begin an album, and a visitor can't see one" with scenarios {
  play(() => {
    beginning = Server.albums.begin(Bilingual { english: "Roses" })
    expect invited("reza").0.send(beginning) fails e and e.kind is :forbidden
    expect anonymous().send(Server.albums.list()) fails e and e.kind is :signed_out
  })
}
