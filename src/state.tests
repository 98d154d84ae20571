// These tests break each rule in `State.rules` on purpose. The mutations never do, so nothing else
// would notice if a rule were weakened or removed.

const title = Bilingual { english: "Roses" }

// Returns whether the rules let `user_id` make this edit. The one called "master" has that role.
fn is_allowed(user_id: Str, make_edit: fn(edit State)) -> Bool {
  var before = State {}
  before.albums.insert("1", Album { title })
  role = if user_id == "master" { Role.master } else { Role.painter }
  var after = copy before, tx = saved_state.fake_tx(user_id, Moment.epoch(), role.rank())
  make_edit(edit after)
  saved_state.run_rules(before, after, edit tx)
  tx.broken_rule is none
}

test "only a master can set someone else's name" {
  name = Bilingual { english: "Ann" }
  expect is_allowed(each("ann", "master"), current => current.profiles.put("ann", Profile { name }))
  expect not is_allowed("bo", current => current.profiles.put("ann", Profile { name }))
}

test "only a master plans an album" {
  user_id = each("master", "ann", "")
  is_master = user_id == "master"
  expect is_allowed(user_id, current => current.albums.put("2", Album { title })) == is_master
  expect is_allowed(user_id, current => current.albums.remove("1")) == is_master
}
