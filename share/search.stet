// What someone is searching for.
import text_search
import unicode

// A search can be of any length, so it's read just once, and a repeated word is dropped.
pub fn words_of(search: Str) -> List<Text> {
  folded = text_search.fold(search)
  var seen = Set<Text>(), words = List<Text>()
  for spaced in folded.words() {
    for part in unicode.split_where(spaced, is_comma) {
      word = unicode.trim_where(part, is_punctuation)
      if not word.is_empty() and seen.add(word) { words.push(word) }
    }
  }

  words
}

// Arabic, Chinese and Japanese have their own.
fn is_comma(character: Char) -> Bool { character is ',' | '،' | '、' | '﹐' | '﹑' | '，' | '､' }

fn is_punctuation(character: Char) -> Bool { unicode.category(character).label.starts_with("P") }
