// What masters do to other people's accounts. Masters can demote or disable each other, but not
// themselves, so one is always left.
//
// Nothing here sets a password or an address, since whoever can do that can sign in as a painter,
// and approve in their name. People choose their own passwords, by a link that's mailed to them.
import calls
import server/backend { After, Staff, Tx }
import server/members
import server/password_reset
import ../share/bilingual { Bilingual }
import ./account
import ./account_mail
import ./names
import ./roles
import ./roles { Role }
import ./state { database, Profile, State }

// If the role went to whoever came first, a stranger could take over a new server. If no master can
// sign in, a new ADMIN_EMAIL adds another, who can then disable the old ones.
pub fn add_first_master() {
  members.add_admin_from_env_with(
    "ADMIN_EMAIL",
    "ADMIN_PASSWORD",
    database,
    Role.master.rank(),
    (draft, master) => {
      prove names.first_master.is_legible()
      draft.state.profiles.insert(master.id, Profile { name: names.first_master })
    },
  )
}

pub data Person {
  key id: Text,
  name: Bilingual,
  email: Text,
  role: Role,
  is_invited: Bool,
  is_disabled: Bool,
  revision: Int,
  may_change: Bool,
}

export query list(master: Staff) -> List<Person> {
  // This is read first, so that a revision is never newer than the account that it's shown with.
  earlier = database.state()
  database.members().list().items.map(member => Person {
    id: member.id,
    name: account.name_of(database.state(), member.id),
    email: member.name,
    role: roles.with_rank(member.role),
    is_invited: member.invited,
    is_disabled: member.disabled,
    revision: revision_of(earlier, member.id),
    may_change: member.id != master.id,
  })
}

// Adds a painter, and mails them a link. Until they've used it, inviting them again sends a new
// one. Checking the mail settings needs a port, which a transaction can't use. So this returns
// `After`, and Invitation's `save` is the transaction.
export mutation invite(_: Staff, name: Bilingual, email: Text) -> After<Invitation, ()> {
  account_mail.check_can_send()
  After(Invitation { name, email })
}

data Invitation { name: Bilingual, email: Text }

Invitation is backend.Change {
  fn save(self, master: Staff, edit db: State, edit tx: Tx) {
    member = password_reset.invite(edit tx, @email, members.as_staff(master), database)

    // A refusal here undoes the invitation too, along with its mail.
    account.set_name(edit db, member.id, @name.accepted())
  }
}

// Removes someone who hasn't accepted, which ends their link and frees their address. It erases
// a Disable too, so it brings the revision that the master saw.
export mutation withdraw(
  master: Staff,
  edit db: State,
  edit tx: Tx,
  id: Text,
  seen_revision: Int? = none,
) {
  claim before members.withdraw_invitation(_, withdrawn_id, _, _) { withdrawn_id == id }
  claim (members.withdraw_invitation called)
    == (seen_revision == revision_of(old db, id) and not has_paintings(old db, id))

  check_seen(db, id, seen_revision)
  if has_paintings(db, id) {
    fail calls.invalid("An album lists paintings of theirs. Remove those first.")
  }

  members.withdraw_invitation(edit tx, id, members.as_staff(master), database)
  db.profiles.remove(id)
  db.account_revisions.remove(id)
}

fn has_paintings(db: State, painter_id: Str) -> Bool {
  db.albums.all().values().any(album => album.paintings.any(it => it.work.painter_id == painter_id))
}

// A promotion brings the revision that the master saw. A demotion works from any screen.
export mutation set_role(
  master: Staff,
  edit db: State,
  edit tx: Tx,
  id: Text,
  role: Role,
  seen_revision: Int? = none,
) {
  claim before members.set_role(_, changed_id, rank, _, _) {
    changed_id == id and rank == role.rank()
  }

  claim (members.set_role called) == (role is :painter or seen_revision == revision_of(old db, id))
  claim if succeeds { revision_of(db, id) > revision_of(old db, id) }

  if role is :master { check_seen(db, id, seen_revision) }
  members.set_role(edit tx, id, role.rank(), members.as_staff(master), database)
  raise_revision(edit db, id)
}

// For someone who has left. They're signed out and can't sign in, and their paintings stay.
// Enabling brings the revision that the master saw. Disabling works from any screen.
export mutation set_disabled(
  master: Staff,
  edit db: State,
  edit tx: Tx,
  id: Text,
  is_disabled: Bool,
  seen_revision: Int? = none,
) {
  claim before members.enable(_, enabled_id, _, _) { enabled_id == id }
  claim before members.disable(_, disabled_id, _, _) { disabled_id == id }
  claim (members.enable called) == (not is_disabled and seen_revision == revision_of(old db, id))
  claim (members.disable called) == is_disabled
  claim if succeeds { revision_of(db, id) > revision_of(old db, id) }

  if is_disabled {
    members.disable(edit tx, id, members.as_staff(master), database)
  } else {
    check_seen(db, id, seen_revision)
    members.enable(edit tx, id, members.as_staff(master), database)
  }

  raise_revision(edit db, id)
}

fn revision_of(db: State, id: Str) -> Int { db.account_revisions.get(id) else 0 }

// A decision counts even if it changes nothing, so that a second Disable stops a held-up Enable.
fn raise_revision(edit db: State, id: Str) { db.account_revisions.put(id, revision_of(db, id) + 1) }

fn check_seen(db: State, id: Str, seen_revision: Int?) {
  if seen_revision != revision_of(db, id) {
    fail calls.invalid("This account has changed since you saw it. Please look at it again.")
  }
}
