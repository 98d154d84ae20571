// How scenes get their users, and the calls that change an account.
import calls { Edit, ExportCall }
import server/scenarios {
  Checkpoint, TestClient, anonymous, as_user, becomes_true, checkpoint, last_as_reply,
}
import ../share/bilingual { Bilingual }
import ./account
import ./people { Person }
import ./reset
import ./roles { Role }

// Returns the code in the newest mail to them, which starts with a link that ends in it.
pub fn mailed_code(name: Str, since: Checkpoint) -> Text {
  to_them: Text = "MAIL {name.lower_ascii()}@example.com"
  expect becomes_true(20s, () => not since.outgoing_calls(to_them).is_empty())
  line = copy last_as_reply(since.outgoing_calls(to_them)).body.lines()[0]
  Text(line.cut('#').1 else line)
}

// The settings in `play` add a master, who is `signed_in("master")`.
pub fn signed_in(name: Str) -> TestClient {
  signing_in = Server.account.sign_in("{name}@example.com", "a-password")
  as_user(name).with_login(anonymous().post_call(signing_in))
}

pub fn renaming(person: TestClient, english: Str, persian: Str = "") -> ExportCall<Bilingual> {
  was = person.send(Server.account.me()).name
  Server.account.rename(Edit.of(was, Bilingual { english, persian }))
}

// Returns someone whom the master has invited, and their account's id.
pub fn invited(name: Str, role: Role = :painter) -> (TestClient, Text) {
  (master, since, login) = (signed_in("master"), checkpoint(), name.lower_ascii())
  master.send(Server.people.invite(Bilingual { english: name }, "{login}@example.com"))
  anonymous().send(Server.reset.set_password(mailed_code(login, since), "a-password"))
  if role is :master { master.send(promoting(master, login)) }
  (signed_in(login), id_of(master, login))
}

pub fn id_of(master: TestClient, name: Str) -> Text { account_of(master, name).id }

pub fn account_of(master: TestClient, name: Str) -> Person {
  everyone = master.send(Server.people.list())
  everyone.first_where(it => it.email == "{name}@example.com") else panic("not listed")
}

// These three are made from the list as it is now, and may be sent later.
pub fn promoting(master: TestClient, name: Str) -> ExportCall<()> {
  person = account_of(master, name)
  Server.people.set_role(person.id, :master, person.revision)
}

pub fn enabling(master: TestClient, name: Str) -> ExportCall<()> {
  person = account_of(master, name)
  Server.people.set_disabled(person.id, false, person.revision)
}

pub fn withdrawing(master: TestClient, name: Str) -> ExportCall<()> {
  person = account_of(master, name)
  Server.people.withdraw(person.id, person.revision)
}
