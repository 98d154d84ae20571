// The app itself can be read in Persian, from right to left. That mustn't flip the diagrams.
import test_tabs { css, open_tab }
import server/scenarios { becomes_true, checkpoint }
import ../share/bilingual { Bilingual }
import ./account { mailed_code, signed_in }
import ./atelier { with_five_paintings }
import ./main { play }
import ./people
import ./pictures { give_picture, has_halves_in_place }

with scenarios, test_tabs

test "in either language, halves keep their sides and each edition runs its own way" {
  play(() => {
    atelier = with_five_paintings()
    _ = give_picture(atelier, "Hunt")
    language = each("en", "fa")
    tab = atelier.open(atelier.reza, "?lang={language}")
    tab.resize(1280, 900)
    english = tab.bounding_boxes(css(".english .spread"))
    persian = tab.bounding_boxes(css(".persian .spread"))
    expect english[0].x < english[1].x and persian[0].x > persian[1].x
    expect tab.bounding_boxes(css(".persian .left"))[0].x
      < tab.bounding_boxes(css(".persian .right"))[0].x

    tab.visit("/albums/{atelier.album_id}/openings/{atelier.painting("Hunt").work.id}")
    expect has_halves_in_place(tab, "english") and has_halves_in_place(tab, "persian")
  })
}

test "a painter switches to Persian, approves, and is refused in Persian too" {
  play(() => {
    atelier = with_five_paintings()
    tab = atelier.open(atelier.reza, "/approvals")
    tab.click("فارسی")
    expect becomes_true(5s, () => tab.title() == "گلشن")
    tab.click("تأیید Owl")
    expect tab.is_visible("۱ از ۵ تأیید شده") and atelier.approved() == "Owl"

    tab.set_network(:late_request(2s))
    tab.click("تأیید Rose")
    atelier.reorder("Rose Youth Lion Hunt Owl")
    expect becomes_true(10s, () => tab.has_text(css("body"), "لطفاً دوباره نگاه کنید."))
  })
}

test "switching to Persian doesn't lose an invitation's code" {
  play(() => {
    since = checkpoint()
    signed_in("master")
      .send(Server.people.invite(Bilingual { english: "Muin" }, "muin@example.com"))
    tab = open_tab("/reset#{mailed_code("muin", since)}")
    tab.click("فارسی")
    expect becomes_true(5s, () => tab.is_visible("ثبت گذرواژه"))
    tab.type("گذرواژه", "a-password")
    tab.click("ثبت گذرواژه")
    expect signed_in("muin").send(Server.account.me()).name.english == "Muin"
  })
}

test "no screen is wider than a phone, in either language" {
  set_time_limit(2m)
  play(() => {
    atelier = with_five_paintings()
    language = each("en", "fa")
    tab = atelier.open(atelier.master, "?lang={language}")
    tab.resize(360, 740)
    opening = "/openings/{atelier.painting("Rose").work.id}"
    for screen in ["", "/paintings", "/approvals", "/pages", "/history", opening] {
      tab.visit("/albums/{atelier.album_id}{screen}")
      expect not tab.overflows_horizontally(css("main"))
    }
  })
}
