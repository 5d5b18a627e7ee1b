import unicode

test "a change reads as a cook would say it" {
  expect Change.left_out("walnuts").label() == "Left out the walnuts"
  expect Change.doubled("garlic").label() == "Doubled the garlic"
  expect replacing("butter", "oil").label() == "Replaced the butter with oil"
  expect Change.other("Added chili").label() == "Added chili"
}

test "any change is read back from its id" (change: Change) {
  expect Change.from_id(change.id()) == change
}

test "changes that read alike are read back apart" {
  alike: List<Change> = [
    replacing("rice", "beans with chili"),
    replacing("rice with beans", "chili"),
    replacing("crème: 30% with rice", " with "),
    :other("Replaced the rice with beans with chili"),
    :doubled("rice"),
    :other("Doubled the rice"),
    :other("4:Doubled the rice"),
  ]

  for change in alike { expect Change.from_id(change.id()) == change }
}

test "an id that's cut short or made up names no change" {
  id = each("", "0:", "Iced", "x:Iced", "4:Iced", "4:Doubled the ", "4:Replaced the rice with")
  expect Change.from_id(id) == none
  expect Change.from_id("{each("1", "99", "9".repeat(30))}:Replaced the épice with salt") == none
}

test "capitals and spacing don't make a different change" {
  oil = replacing("butter", "olive oil")
  expect oil.is_same_as(replacing("butter", each("Olive Oil", " olive  oil ", "olive\u{a0}oil")))
  expect not oil.is_same_as(replacing("butter", "oil"))
  expect not oil.is_same_as(replacing("lard", "olive oil"))
}

test "a way is the same in any order, and in any spelling that an earlier release saved" {
  (oil, rum) = (replacing("butter", "goat's oil"), Change.other("Added rum"))
  respelled_oil =
    each(replacing("butter", "Goat’s oil"), Change.other("Replaced the butter with goat's oil"))
  expect are_same_way([oil, rum], [rum, respelled_oil]) and are_same_way([respelled_oil], [oil])
  expect not are_same_way([oil, rum], [oil]) and not are_same_way([], [oil])
  expect not are_same_way([oil, respelled_oil], [oil, rum])
  expect not are_same_way(
    [replacing("tea", "milk with honey")],
    [replacing("tea with milk", "honey")],
  )
}

test "an ingredient is changed only once, and no change is listed twice" {
  expect are_compatible([])
  expect are_compatible([:doubled("salt"), :left_out("egg"), :other("Fried"), :other("Iced")])
  expect not are_compatible([:doubled("salt"), :other("Fried"), :left_out("salt")])
  expect not are_compatible([replacing("salt", "miso"), replacing("salt", "soy")])
  expect not are_compatible([:other("Fried"), :other("Fried")])
}

test "changes fit a recipe only if it has each ingredient that they name" {
  ingredients = [Ingredient { id: 1, amount: "1 tsp", name: "salt" }]
  expect fit([:doubled("salt"), :other("Added egg")], ingredients)
  expect not fit([:doubled("salt"), :left_out("egg")], ingredients)
  expect not fit([replacing("egg", "salt")], ingredients)
}

// Every character that Unicode lets a font leave out, and every control code that isn't a space.
fn all_unseen() -> List<Text> {
  ranges = ["Default_Ignorable_Code_Point", "Cc"].flat_map(
    name => unicode.property_ranges(name) else panic("Unicode has no such property")
  )
  var found = List<Text>()
  for range in ranges.chunks(2) {
    for code in range[0]..=range[1] {
      if not Char(code).is_space() { found.push("{Char(code)}") }
    }
  }

  found
}

test "whichever unseen character a change was saved with, its name is just the plain words" {
  (before, after) = each(("", "15 oil"), ("1", "5 oil"), ("15 ", " oil"), ("15 oil", ""))
  plain = "{before}{after}".words().list().join(" ")
  for unseen in all_unseen() {
    saved: Text = "{before}{unseen}{after}"
    expect Change.other(saved).label() == plain
    expect Change.left_out(saved).label() == "Left out the {plain}"
    expect Change.doubled(saved).label() == "Doubled the {plain}"
    expect replacing(saved, saved).label() == "Replaced the {plain} with {plain}"
  }
}

// Here even a character with no direction would do harm, by making two numbers of one.
test "no unseen character comes between right-to-left words, or the parts of a number" {
  (before, after) = each(("שמן ", "זית"), ("حليب 1،", "5"), ("חלב 3−", "5"), ("חלב 1.", "5"))
  for unseen in all_unseen() {
    expect Change.other("{before}{unseen}{after}").label() == "{before}{after}"
  }
}

const joined_words: List<Text> = [
  "שֶׁמֶן זַיִת",
  "سیب\u{200c}زمینی",
  "ه\u{200d}",
  "ශ්\u{200d}රී",
  "葛\u{e0100}粉",
  "👩🏽\u{200d}🍳",
  "❤\u{fe0f}\u{200d}🔥",
  "‼\u{fe0f}",
  "2\u{fe0f}\u{20e3}",
  "🏴\u{e0067}\u{e0062}\u{e0073}\u{e0063}\u{e0074}\u{e007f}",
]

test "a name keeps what joins its letters and emoji, and nothing that has a direction" {
  words = each(joined_words)
  expect Change.other(words).label() == words
  for mark in "\u{61c}\u{200e}\u{200f}\u{202b}\u{202e}\u{2067}\u{2069}\u{3164}\u{1c}".chars {
    expect Change.other("{mark}{words}{mark}").label() == words
  }
}
