// What the server saves, and the rules that every change has to follow.
import server/members
import server/saved_state
import server/store
import ../share/bilingual { Bilingual }
import ./album { Album }
import ./roles { Role }

// What others are shown of someone. Their email address is kept with their account.
pub data Profile { name: Bilingual }

pub type State {
  pub profiles: store.Table<Text, Profile> = store.Table(),  // by user id
  pub albums: store.Table<Text, Album> = store.Table(),      // by id
}

pub State is store.Tables

pub const database = saved_state.Database<State>.new()

// Users sign in with an email address that they've shown is theirs. Their session is in a cookie.
pub const store_options: saved_state.Options = saved_state.Options {
  members: members.Options {
    token_transport: :cookie,
    names: :confirmed_emails,
    top_role: Role.master.rank(),  // so that a master who leaves can be removed by another
  },
}

pub State is saved_state.Stored {
  keeps_members = true
  keeps_jobs = true
  staff_role = Role.master.rank()

  // This runs after every change, whichever mutation made it. If a rule is broken, nothing is
  // saved.
  fn rules(before: State, after: State, edit tx: saved_state.Tx) {
    State { profiles, albums } = after
    is_master = tx.role >= Role.master.rank()

    only_own_name =
      profiles.all_changes(before.profiles, (member_id, _, _) => member_id == tx.user_id)
    tx.guard_rule("only a master can set someone else's name", only_own_name or is_master)

    no_plan_changed = albums.all_changes(before.albums, (_, _, _) => false)
    tx.guard_rule("only a master plans an album", no_plan_changed or is_master)
  }
}
