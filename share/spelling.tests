test "tidying a change never makes it a different one" (pieces: List<u8>, extra: Text) {
  choices = [" ", "\n", "\t", "\u{a0}", "\u{2003}", "\u{200b}", "e", "\u{301}", "É", "Oil"]
  typed: Text = "{pieces.map(piece => choices[piece % 10]).join("")}{extra}"
  expect match_loosely(tidy(typed), typed)
}

test "tidying changes only the spaces of words that have nothing unseen" {
  expect tidy("\t Crème\u{a0} fraîche,\n30% ") == "Crème fraîche, 30%"
}

test "a strict match allows for less than a loose one" {
  (a, b) =
    each(("goat's oil", " Goat’s  OIL"), ("pâté", "pa\u{302}te\u{301}"), ("oil", "o\u{200b}il"))
  expect match_strictly(a, b) and match_loosely(a, b)
  (joined, apart) = ("👩\u{200d}🍳", "👩🍳")
  expect match_loosely(joined, apart) and not match_strictly(joined, apart)
}
