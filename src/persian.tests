// The app itself can be read in Persian, from right to left. That mustn't flip the diagrams.
import json
import test_tabs { BrowserTab, css, open_tab }
import server/scenarios { becomes_true, checkpoint }
import ../share/bilingual { Bilingual }
import ../share/binding { Binding }
import ./account
import ./atelier { with_five_paintings }
import ./main { play }
import ./people
import ./screens { download, has_halves_in_place, wording }
import ./users { mailed_code, signed_in }

with scenarios, test_tabs

// These are from a dictionary, and not from the catalog that they check.
const left: Text = "چپ"
const right: Text = "راست"
const in_english: Text = "انگلیسی"
const in_persian: Text = "فارسی"

test "in either language, halves keep their sides and each edition runs its own way" {
  play(() => {
    atelier = with_five_paintings()
    _ = atelier.give_picture("Hunt")
    language = each("en", "fa")
    tab = atelier.open(atelier.reza, "?lang={language}")
    tab.resize(1280, 900)
    english = tab.bounding_boxes(css(".english .spread"))
    persian = tab.bounding_boxes(css(".persian .spread"))
    expect english[0].x < english[1].x and persian[0].x > persian[1].x
    expect tab.bounding_boxes(css(".persian .left"))[0].x
      < tab.bounding_boxes(css(".persian .right"))[0].x

    tab.visit("/albums/{atelier.album_id}/openings/{atelier.painting("Hunt").work.id}")
    expect has_halves_in_place(tab, "english") and has_halves_in_place(tab, "persian")
  })
}

test "in Persian, each half and each edition is labeled with its own side" {
  play(() => {
    atelier = with_five_paintings()
    tab = atelier.open(atelier.reza, "?lang=fa")
    expect tab.texts(css(".left .half")) == ["نیمهٔ {left}", "نیمهٔ {left}"]
    expect tab.texts(css(".right .half")) == ["نیمهٔ {right}", "نیمهٔ {right}"]
    expect tab.texts(css(".english .heading :is(h2, p)"))
      == ["نسخهٔ {in_english}", "از {left} خوانده می‌شود"]
    expect tab.texts(css(".persian .heading :is(h2, p)"))
      == ["نسخهٔ {in_persian}", "از {right} خوانده می‌شود"]
  })
}

test "in Persian, the printer's list has each page and each half on its own side" {
  play(() => {
    atelier = with_five_paintings()
    tab = atelier.open(atelier.master, "/pages?lang=fa")
    rows = download(tab, "دریافت جدول").rows()
    (left_half, right_half) = ("نیمهٔ {left} Hunt · Sadiq", "نیمهٔ {right} Hunt · Sadiq")
    expect rows.map(row => row[1]) == ["سمت در {in_english}"] + [right, left].repeat(5)
    expect rows.map(row => row[3]) == ["سمت در {in_persian}"] + [left, right].repeat(5)
    expect [0, 6, 7].map(page => rows[page][2]) == ["نسخهٔ {in_english}", left_half, right_half]
    expect [0, 6, 7].map(page => rows[page][4]) == ["نسخهٔ {in_persian}", right_half, left_half]
    expect wording(tab, css("tbody td")).chunks(5).map(cells => cells[1..].join(","))
      == rows[1..].map(row => row[1..].join(","))
  })
}

const catalog: Str = embed "../site/catalogs/fa.json"

// This covers wording that no scene reads, and whatever is added later.
test "every translation names the same sides as its English, and the same languages, in order" {
  dictionary: List<(Text, Text)> =
    each([("left", left), ("right", right)], [("english", in_english), ("persian", in_persian)])
  to_persian = Map.of(dictionary, pair => pair)
  var checked_count = 0
  for key, persian in json.decode<Map<Text, Text>>(catalog) {
    // In Stet's own messages, "left" means "remaining" or "gone".
    if not key.starts_with("site/") { continue }
    english = key.cut_text(": ").1 else panic("a key is a name, and then its English")
    expected = words_of(english.lower_ascii()).filter_map(word => copy to_persian.get(word))
    found = words_of(persian).filter(word => to_persian.values().has(word))
    expect (key, found) == (key, expected)
    checked_count += found.size
  }

  expect checked_count > 0
}

fn words_of(sentence: Str) -> List<Text> {
  sentence.replace(".", " ").replace(",", " ").replace("،", " ").words().list().map(it => Text(it))
}

test "in Persian, only an approved painting is called approved" {
  play(() => {
    atelier = with_five_paintings()
    atelier.reza.send(atelier.approving("Owl"))
    atelier.add("Fox", atelier.sadiq_id, :one_page)
    atelier.reza.send(atelier.approving("Rose"))
    atelier.reza.send(atelier.requesting("Youth", "Move it."))
    tab = atelier.open(atelier.master, "/approvals?lang=fa")
    expect wording(tab, css(".painter a"))[..4] == ["Rose", "Youth", "Owl", "Lion"]
    expect tab.texts(css(".painter .badge"))[..4]
      == ["تأییدشده", "درخواست تغییر", "نیازمند تأیید دوباره", "در انتظار"]
  })
}

test "a painter switches to Persian, approves, and is refused in Persian too" {
  play(() => {
    atelier = with_five_paintings()
    tab = atelier.open(atelier.reza, "/approvals")
    tab.click("فارسی")
    expect becomes_true(5s, () => tab.title() == "گلشن")
    tab.click("تأیید Owl")
    expect tab.is_visible("۱ از ۵ تأیید شده") and atelier.approved() == "Owl"

    tab.set_network(:late_request(2s))
    tab.click("تأیید Rose")
    atelier.reorder("Rose Youth Lion Hunt Owl")
    expect becomes_true(10s, () => tab.has_text(css("body"), "لطفاً دوباره نگاه کنید."))
  })
}

test "switching to Persian doesn't lose an invitation's code" {
  play(() => {
    since = checkpoint()
    signed_in("master")
      .send(Server.people.invite(Bilingual { english: "Muin" }, "muin@example.com"))
    tab = open_tab("/reset#{mailed_code("muin", since)}")
    tab.click("فارسی")
    expect becomes_true(5s, () => tab.is_visible("ثبت گذرواژه"))
    tab.type("گذرواژه", "a-password")
    tab.click("ثبت گذرواژه")
    expect signed_in("muin").send(Server.account.me()).name.english == "Muin"
  })
}

test "no screen is wider than a phone, in either language" {
  set_time_limit(2m)
  play(() => {
    atelier = with_five_paintings()
    atelier.rebind(each(Binding.loose, Binding.up_to_1))
    language = each("en", "fa")
    tab = atelier.open(atelier.master, "?lang={language}")
    tab.resize(360, 740)
    opening = "/openings/{atelier.painting("Rose").work.id}"
    for screen in ["", "/paintings", "/approvals", "/pages", "/sheets", "/history", opening] {
      tab.visit("/albums/{atelier.album_id}{screen}")
      expect not tab.overflows_horizontally(css("main"))
    }

    expect not tab.overflows_horizontally(css(".screens"))
    tab.click(if language == "en" { "Binding…" } else { "صحافی…" })
    expect not tab.overflows_horizontally(css("dialog"))
  })
}

// How many of an album's links are on each row, once the window has this width.
fn links_by_row(tab: BrowserTab, width: Int) -> List<Int> {
  tab.resize(width, 800)
  expect not tab.overflows_horizontally(css(".screens"))
  var rows = Map<Int, Int>()
  for link in tab.bounding_boxes(css(".screens a")) {
    rows.get_or_insert(link.y.round().to_int() else panic("not a place"), 0) += 1
  }

  rows.values()
}

test "an album's links are in even rows on a phone, with none alone, in either language" {
  play(() => {
    atelier = with_five_paintings()
    language = each("en", "fa")
    office = atelier.open(atelier.master, "?lang={language}")
    for width in [320, 390, 430, 575] { expect links_by_row(office, width) == [3, 3] }
    expect links_by_row(office, 576) == [6]

    studio = atelier.open(atelier.reza, "?lang={language}")
    for width in [320, 360] { expect links_by_row(studio, width) == [3, 2] }
    expect links_by_row(studio, 390) == [5]
  })
}
