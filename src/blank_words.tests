// A form of a title or a name counts as empty if it prints as nothing.
import test_tabs { BrowserTab, css }
import server/scenarios
import ../share/bilingual { Bilingual }
import ./albums
import ./atelier { Atelier, with_five_paintings }
import ./main { play }
import ./old_stores { play_before_blank_check }
import ./people
import ./screens { download, option_for }

with scenarios, test_tabs

type Form = own_name | invitation | new_album | album_title | new_painting | painting_title

// Opens a form, and sends it with these words. This returns the selector of its English field.
fn submit(atelier: Atelier, tab: BrowserTab, form: Form, english: Str, persian: Str = "") -> Text {
  album: Text = "/albums/{atelier.album_id}/paintings"
  tab.visit(match form {
    :own_name => "/account"
    :invitation => "/people"
    :new_album => "/"
    else => album
  })

  match form {
    :own_name => {}
    :invitation => tab.type("Their email", "muin@example.com")
    :new_album => tab.click("New album")
    :album_title => {
      tab.click("More for this album")
      tab.click("Rename the album")
    }
    :new_painting => tab.type("Painter", option_for("Reza"))
    :painting_title => tab.click("Edit Owl")
  }

  within = if form is :new_album | :album_title | :painting_title { "dialog" } else { "main" }
  field: Text = "{within} input:not([lang=fa])[dir]"
  tab.type(css("{within} input[lang=fa]"), persian)
  tab.type(css(field), english)
  tab.press("enter")
  field
}

// Every title and name that's saved now.
fn all_words(atelier: Atelier) -> List<Bilingual> {
  atelier.master.send(Server.people.list()).map(person => person.name)
    + atelier.master.send(Server.albums.list()).map(album => album.title)
    + atelier.plan().paintings.map(painting => painting.work.title)
}

test "an English form that prints as nothing is refused at its field, as an empty one is" {
  set_time_limit(2m)
  play(() => {
    atelier = with_five_paintings()
    atelier.approve_all()
    (tab, before) = (atelier.open(atelier.master), all_words(atelier))
    form = each(Form.all)
    field = submit(atelier, tab, form, each(" ", "\u{200e}", "\u{ad}", "\u{200f} \u{202b}"), "گل")
    expect tab.texts(css(".field-error")) == ["Enter this in English, in up to 100 characters."]
    expect tab.attribute(css(field), "aria-invalid") == "true"
    expect all_words(atelier) == before
  })
}

test "the English stands in for a Persian form that prints as nothing, and any other is kept" {
  set_time_limit(2m)
  play(() => {
    atelier = with_five_paintings()
    (typed, printed) = each(
      ("\u{200f}", "Iris\u{200e}"),
      ("نگاره\u{200c}ها", "نگاره\u{200c}ها"),
      ("\u{200f}گل ", "\u{200f}گل "),
    )
    _ = submit(atelier, atelier.open(atelier.master), each(Form.all), "Iris\u{200e}", typed)
    saved = all_words(atelier).filter(words => words.english == "Iris\u{200e}")
    expect saved.map(words => words.in_persian()) == [printed]
  })
}

test "the Persian edition, the page list and the spreadsheet call such a painting by its English" {
  play(() => {
    atelier = with_five_paintings()
    tab = atelier.open(atelier.master)
    _ = submit(atelier, tab, :new_painting, "Iris", "\u{200f}")
    expect tab.texts(css(".persian .title")).has("Iris")
    tab.click("Page list")
    expect tab.count(css("td", showing: "Iris")) == 2
    expect download(tab).lines()[9] == "9,Right,Iris · Reza,Left,Iris · Reza"
  })
}

test "typing such a Persian title where there was none changes nothing, and warns of nothing" {
  play(() => {
    atelier = with_five_paintings()
    atelier.approve_all()
    (tab, before) = (atelier.open(atelier.master), atelier.plan())
    _ = submit(atelier, tab, :painting_title, "Owl", "\u{200f}")
    expect tab.count(css("dialog")) == 0 and atelier.plan() == before
  })
}

test "a saved title that prints as nothing stays until its own form is saved, which warns of that" {
  play_before_blank_check("Orchard", atelier => {
    atelier.reorder("Lion Iris \u{ad}")
    _ = atelier.master.send(atelier.updating("\u{ad}", (edit it) => it.title.english = "Fox"))
    atelier.rebind(:up_to_1)
    expect atelier.plan().title.persian == "\u{200f}"
    expect atelier.painting("Iris").work.title.persian == "\u{200f}"
    expect atelier.approved() == "Lion Iris"

    tab = atelier.open(atelier.master, "/paintings")
    tab.click("Edit Iris")
    tab.click("Save")
    expect tab.is_visible("2 paintings will have to be approved again: “Lion” and “Iris”.")
    tab.click("Go ahead")
    expect atelier.painting("Iris").work.title == Bilingual { english: "Iris" }
  })
}
