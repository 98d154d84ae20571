// The rules about people's names and accounts.
part of state

fn keep_people_rules(before: State, after: State, edit tx: saved_state.Tx) {
  State { profiles, account_revisions, .. } = after

  only_own_name = profiles.all_changes(before.profiles, (id, _, _) => id == tx.user_id)
  tx.guard_rule("only a master can set someone else's name", only_own_name or is_by_master(tx))

  distinct_names = profiles.all_changes(before.profiles, (id, was, now) => {
    new_name_is_free(after, id, was, now, tx.user_id)
  })

  kept_names = tx.keeps_rule("nobody takes a name that another person has", distinct_names)
  proved require kept_names

  legible_names =
    profiles.all_changes(before.profiles, (_, was, now) => new_name_is_legible(was, now))
  kept_legible = tx.keeps_rule("no new name prints as nothing", legible_names)
  proved require kept_legible

  rising_account_revisions = account_revisions.all_changes(
    before.account_revisions,
    (id, was, now) => account_revision_rises(after, id, was, now),
  )

  kept_account_revisions =
    tx.keeps_rule("an account's revision only rises", rising_account_revisions)
  proved require kept_account_revisions
}

fn new_name_is_free(
  after: State,
  member_id: Str,
  was: Profile?,
  now: Profile?,
  user_id: Str,
) -> Bool {
  name = now?.name else return true
  is_from_settings = was is none and member_id == user_id and name == names.first_master
  is_from_settings or not after.is_name_taken(member_id, was?.name, name)
}

// An earlier build may have saved one that prints as nothing, and that can stay.
fn new_name_is_legible(was: Profile?, now: Profile?) -> Bool {
  name = now?.name else return true
  name.is_legible() or was?.name == name
}

// Otherwise an old screen's revision could come round again.
fn account_revision_rises(after: State, member_id: Str, was: Int?, now: Int?) -> Bool {
  if now is some(revision) { revision > (was else 0) } else { not after.profiles.has(member_id) }
}
