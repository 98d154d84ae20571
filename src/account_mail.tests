import server/scenarios { Checkpoint, anonymous, checkpoint, move_clock }
import ./account
import ./main { play }
import ./people
import ./reset
import ./users { invited, mailed_code, signed_in }

with scenarios

type Letter = invitation | password

// Has that letter sent to Muin, and returns the moment just before.
fn send(letter: Letter) -> Checkpoint {
  if letter is :password { _ = invited("Muin") }
  since = checkpoint()
  match letter {
    :invitation => signed_in("master")
      .send(Server.people.invite(Bilingual { english: "Muin" }, "muin@example.com"))
    :password => anonymous().send(Server.reset.send_link("muin@example.com"))
  }

  since
}

test "each letter is in both languages, with one link that works, and says how long that lasts" {
  play(() => {
    (letter, in_subject, in_text) = each(
      (Letter.invitation, ["invited", "دعوت"], ["a week", "یک هفته"]),
      (Letter.password, ["password", "گذرواژه"], ["an hour", "یک ساعت"]),
    )
    since = send(letter)
    code = mailed_code("muin", since)
    message = since.outgoing_calls("MAIL muin@example.com")[0]
    expect in_subject.all(word => message.header("subject").contains(word))
    expect ["a week", "یک هفته", "an hour", "یک ساعت"].filter(it => message.body.contains(it))
      == in_text
    expect message.body.words().list().filter(word => word.contains("://"))
      == ["https://app.example/reset#{code}"]
    anonymous().send(Server.reset.set_password(code, "another-password"))
    _ = anonymous().send(Server.account.sign_in("muin@example.com", "another-password"))
  })
}

test "each link lasts as long as its letter says" {
  play(() => {
    (letter, lifetime) = each((Letter.invitation, 168h), (Letter.password, 1h))
    is_in_time = each(true, false)
    code = mailed_code("muin", send(letter))
    move_clock(if is_in_time { lifetime - 1m } else { lifetime + 1m })
    reply = anonymous().post_call(Server.reset.set_password(code, "another-password"))
    expect (reply.status() < 300) == is_in_time
  })
}
