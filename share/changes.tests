test "a change reads as a cook would say it" {
  expect Change.left_out("walnuts").label() == "Left out the walnuts"
  expect Change.doubled("garlic").label() == "Doubled the garlic"
  expect replacing("butter", "oil").label() == "Replaced the butter with oil"
  expect Change.other("Added chili").label() == "Added chili"
}

test "any change is read back from its id" (change: Change) {
  expect Change.from_id(change.id()) == change
}

test "changes that read alike are read back apart" {
  alike: List<Change> = [
    replacing("rice", "beans with chili"),
    replacing("rice with beans", "chili"),
    replacing("crème: 30% with rice", " with "),
    :other("Replaced the rice with beans with chili"),
    :doubled("rice"),
    :other("Doubled the rice"),
    :other("4:Doubled the rice"),
  ]

  for change in alike { expect Change.from_id(change.id()) == change }
}

test "an id that's cut short or made up names no change" {
  id = each("", "0:", "Iced", "x:Iced", "4:Iced", "4:Doubled the ", "4:Replaced the rice with")
  expect Change.from_id(id) == none
  expect Change.from_id("{each("1", "99", "9".repeat(30))}:Replaced the épice with salt") == none
}

test "capitals and spacing don't make a different change" {
  oil = replacing("butter", "olive oil")
  expect oil.is_same_as(replacing("butter", each("Olive Oil", " olive  oil ", "olive\u{a0}oil")))
  expect not oil.is_same_as(replacing("butter", "oil"))
  expect not oil.is_same_as(replacing("lard", "olive oil"))
}

test "an ingredient is changed only once, and no change is listed twice" {
  expect are_compatible([])
  expect are_compatible([:doubled("salt"), :left_out("egg"), :other("Fried"), :other("Iced")])
  expect not are_compatible([:doubled("salt"), :other("Fried"), :left_out("salt")])
  expect not are_compatible([replacing("salt", "miso"), replacing("salt", "soy")])
  expect not are_compatible([:other("Fried"), :other("Fried")])
}

test "changes fit a recipe only if it has each ingredient that they name" {
  ingredients = [Ingredient { id: 1, amount: "1 tsp", name: "salt" }]
  expect fit([:doubled("salt"), :other("Added egg")], ingredients)
  expect not fit([:doubled("salt"), :left_out("egg")], ingredients)
  expect not fit([replacing("egg", "salt")], ingredients)
}

test "tidying a change never makes it a different one" (pieces: List<u8>, extra: Text) {
  choices = [" ", "\n", "\t", "\u{a0}", "\u{2003}", "\u{200b}", "e", "\u{301}", "É", "Oil"]
  typed: Text = "{pieces.map(piece => choices[piece % 10]).join("")}{extra}"
  expect recipe.read_alike(recipe.tidy(typed), typed)
}

test "tidying changes only the spaces" {
  expect recipe.tidy("\t Crème\u{a0} fraîche,\n30% ") == "Crème fraîche, 30%"
}
