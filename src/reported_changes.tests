fn listed(names: [Str]) -> List<Ingredient> {
  List.filled_by(names.size, at => Ingredient { id: at, amount: "", name: names[at] })
}

fn accepted(reported: [Change], earlier: [Change] = []) -> List<Change> {
  accept(reported, listed(["butter", "tea", "tea with milk"]), earlier)
}

test "a replacement keeps its ingredient, even if another's label reads the same" {
  (of_tea, of_milky_tea) =
    (replacing("tea", "milk with honey"), replacing("tea with milk", "honey"))
  expect of_tea.label() == of_milky_tea.label()
  expect accepted([of_milky_tea], earlier: [of_tea]) == [of_milky_tea]
}

test "an earlier cook's own words don't take a replacement's ingredient away" {
  (oil, in_words) = (replacing("butter", "oil"), Change.other("Replaced the butter with oil"))
  expect accepted([oil], earlier: [in_words]) == [oil]
  expect accepted([oil, :left_out("butter")], earlier: [in_words]) fails e
    and e.message.contains("only one for each")
}

test "an earlier cook's own words don't add an ingredient to the recipe" {
  expect accepted([:doubled("garlic")], earlier: [:other("Doubled the garlic")]) fails e
    and e.message.contains("isn't in this recipe")
}

test "words that spell out a replacement are saved as one, so the next cook joins it" {
  expect accepted([:other(" replaced the  BUTTER with olive oil")])
    == [replacing("butter", "olive oil")]
  expect accepted([:other("Replaced the butter with Butter")]) fails e
    and e.message.contains("can't replace itself")
}

test "other words are saved as they were typed" {
  typed = Change.other(
    each("Replaced the lard with oil", "Replaced the butter with", "Browned the butter with sage")
  )
  expect accepted([typed]) == [typed]
}

test "one change can't be listed twice in different spellings" {
  expect accepted([:other("Added rum"), :other("added  RUM")]) fails e
    and e.message.contains("List each change once")
}

test "a phone's curly apostrophe doesn't make a different change" {
  plain = replacing("butter", "goat's butter")
  expect accepted([replacing("butter", "goat’s butter")], earlier: [plain]) == [plain]
}

test "a change that nobody could read is refused" {
  expect accepted([:other("\u{200b}")]) fails e and e.message.contains("Say what you changed")
}
