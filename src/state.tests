// These tests break each rule in `State.rules` on purpose. The mutations never do, so nothing else
// would notice if a rule were weakened or removed.
import ./examples { banana_bread }

fn posted() -> Recipe {
  Recipe { content: banana_bread(), editor_id: "edie", posted_at: Moment.epoch() }
}

// Returns whether the rules let `user_id` make this edit, starting from a State with one recipe.
fn is_allowed(user_id: Str, role: Int = 0, make_edit: fn(edit State)) -> Bool {
  var before = State {}
  before.recipes.insert("new", posted())
  var after = copy before, tx = saved_state.fake_tx(user_id, Moment.epoch(), role)
  make_edit(edit after)
  saved_state.run_rules(before, after, edit tx)
  tx.broken_rule is none  // It's an Error, whose text() is the rule's message, or else its name.
}

test "only editors can set someone else's name" {
  expect is_allowed("ann", current => current.names.put("ann", "Ann"))
  expect not is_allowed("bo", current => current.names.put("ann", "Ann"))
  expect is_allowed("bo", Role.editor.rank(), current => current.names.put("ann", "Ann"))
}

test "only an editor can change a recipe" {
  role = each(Role.all)
  is_editor = role != :cook
  expect is_allowed("edie", role.rank(), db => db.recipes.put("other", posted())) == is_editor
  expect is_allowed("edie", role.rank(), db => db.recipes.remove("new")) == is_editor
}
