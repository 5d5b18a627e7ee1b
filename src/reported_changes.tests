import unicode

fn listed(names: [Str]) -> List<Ingredient> {
  List.filled_by(names.size, at => Ingredient { id: at, amount: "", name: names[at] })
}

fn accepted(reported: [Change], earlier: [Change] = []) -> List<Change> {
  accept(reported, listed(["butter", "tea", "tea with milk"]), earlier).changes
}

test "a replacement keeps its ingredient, even if another's label reads the same" {
  (of_tea, of_milky_tea) =
    (replacing("tea", "milk with honey"), replacing("tea with milk", "honey"))
  expect of_tea.label() == of_milky_tea.label()
  expect accepted([of_milky_tea], earlier: [of_tea]) == [of_milky_tea]
}

test "an earlier cook's own words don't take a replacement's ingredient away" {
  (oil, in_words) = (replacing("butter", "oil"), Change.other("Replaced the butter with oil"))
  expect accepted([oil], earlier: [in_words]) == [oil]
  expect accepted([oil, :left_out("butter")], earlier: [in_words]) fails e
    and e.message.contains("only one for each")
}

test "an earlier cook's own words don't add an ingredient to the recipe" {
  expect accepted([:doubled("garlic")], earlier: [:other("Doubled the garlic")]) fails e
    and e.message.contains("isn't in this recipe")
}

test "words that spell out a replacement are saved as one, so the next cook joins it" {
  expect accepted([:other(" replaced the  BUTTER with olive oil")])
    == [replacing("butter", "olive oil")]
  expect accepted([:other("Replaced the butter with Butter")]) fails e
    and e.message.contains("can't replace itself")
}

test "other words are saved as they were typed" {
  typed = Change.other(
    each("Replaced the lard with oil", "Replaced the butter", "Browned the butter with sage")
  )
  expect accepted([typed]) == [typed]
}

test "one change can't be listed twice in different spellings" {
  expect accepted([:other("Added rum"), :other("added  RUM")]) fails e
    and e.message.contains("List each change once")
}

test "a phone's curly apostrophe doesn't make a different change" {
  plain = replacing("butter", "goat's butter")
  expect accepted([replacing("butter", "goat’s butter")], earlier: [plain]) == [plain]
}

test "a change that nobody could read is refused" {
  expect accepted([:other("\u{200b}")]) fails e and e.message.contains("Say what you changed")
}

// What a keyboard or a paste can slip into a text, with nothing to show for it.
table Unseen       | text: Str {
  nothing          | ""
  soft_hyphen      | "\u{ad}"
  zero_width_space | "\u{200b}"
  direction_mark   | "\u{200e}"
  word_joiner      | "\u{2060}"
  emoji_style      | "\u{fe0f}"
  byte_order_mark  | "\u{feff}"
  control_code     | "\u{1}"
  joiner           | "\u{200d}"
  override         | "\u{202e}"
  hangul_filler    | "\u{3164}"
}

// Puts one slip after each character, until they run out.
fn with_slips(words: Str, slips: [Unseen]) -> Text {
  var typed = "", at = 0
  for character in words.chars {
    typed.push_char(character)
    typed.add((slips.get(at) else :nothing).text)
    at += 1
  }

  typed
}

table Apostrophe | text: Str {
  straight       | "'"
  closing        | "’"
  opening        | "‘"
  letter         | "ʼ"
}

data Keyboard { apostrophe: Apostrophe, shouts: Bool, splits_accents: Bool, slips: List<Unseen> }

fn Keyboard.typing(self, words: Str) -> Text {
  var plain = words.replace("'", @apostrophe.text)
  if @shouts { plain = unicode.upper(plain) }
  if @splits_accents { plain = unicode.nfd(plain) }
  with_slips(plain, @slips)
}

test "whatever their keyboards, two cooks share a change just if they typed the same words" (
  first: Keyboard,
  second: Keyboard,
  is_replacement: Bool,
) {
  phrases = ["pâté d'olive", "pate d'olive", "1/2 lime", "12 lime", "🌶", "🧄"]
  for earlier_words in phrases {
    for words in phrases {
      typed = [first.typing(earlier_words), second.typing(words)]
      made =
        typed.map(it => if is_replacement { replacing("butter", it) } else { Change.other(it) })
      earlier = accepted([made[0]])
      expect (accepted([made[1]], earlier: earlier) == earlier) == (words == earlier_words)
    }
  }
}

type FewUnseen = List<Unseen> where it.size <= 20

test "no mix of unseen characters makes a change" (slips: FewUnseen) {
  typed: Text = "\u{200b}{slips.map(it => it.text).join(" ")}"
  expect accepted([each(Change.other(typed), replacing("butter", typed))]) fails e
    and e.message.contains("Say what you changed")
}

// So that an unseen character can stand between two spaces.
fn spread_out(words: Str) -> Text { "  {words.replace(" ", "  ")}  " }

test "unseen characters never decide which change is saved" (slips: FewUnseen, start: u8) {
  (words, meant) = each(
    ("Replaced the butter with olive oil", replacing("butter", "olive oil")),
    ("Replaced the tea with milk", replacing("tea", "milk")),
    ("Left out the tea with milk", Change.left_out("tea with milk")),
    ("Doubled the butter", Change.doubled("butter")),
    ("Replaced the lard with", Change.other("Replaced the lard with")),
  )
  typed = with_slips(spread_out(words), List.filled(start % 40, Unseen.nothing) + slips)
  expect accepted([:other(typed)]) == [meant]
}

test "a replacement with nothing is refused, however it's put and whatever was saved before" (
  slips: FewUnseen,
  start: u8,
) {
  earlier = [replacing("butter", "\u{200b}"), Change.other("Replaced the butter with")]
  typed = with_slips(
    spread_out("Replaced the butter with"),
    List.filled(start % 32, Unseen.nothing) + slips,
  )
  reported = each(Change.other(typed), earlier[0])
  expect accepted([reported], earlier: each(earlier[..0], earlier[..1], earlier[1..])) fails e
    and e.message.contains("Say what you changed")
}
