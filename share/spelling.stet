// The rules for typed words: when they're blank, how they're shown, and when two spellings match.
import json { Json }
import unicode

// ## Blank words

// What a type asks of a text that can't be blank. Unseen characters pass for words here, so that
// what an earlier release saved still opens.
pub fn is_filled_in(text: Str, max_characters: Int) -> Bool {
  not unicode.trim(text).is_empty() and text.char_count() <= max_characters
}

// Words that are saved today mustn't look blank either.
pub fn looks_blank(text: Str) -> Bool {
  text.chars.all(character => character.is_space() or is_unseen(character))
}

// What a form says when a field of this type is left blank. A `where` can't take its message from a
// constant, so this has the type refuse an empty text, as the program is built.
pub const blank_message<T: Json + Owned>: Text = refusal_of_empty<T>()

fn refusal_of_empty<T: Json + Owned>() -> Text {
  _ = json.decode<T>(`""`) catch error { return "{error.reason}" }
  panic("that type may be blank")
}

// Whether it has nothing of its own to show. README.md lists these.
fn is_unseen(character: Char) -> Bool {
  is_control = character is '\u{0}'..='\u{1f}' | '\u{7f}'..='\u{9f}'
  (is_control and not character.is_space()) or unicode.is_default_ignorable(character)
}

// ## Showing words

// Drops the unseen characters that shape nothing, trims the text, and leaves one plain space
// between its words.
pub fn tidy(text: Str) -> Text { respaced(without_strays(text)) }

fn respaced(text: Str) -> Text {
  var spaced = ""
  for character in unicode.trim(text).chars {
    spaced.push_char(if character.is_space() { ' ' } else { character })
  }

  spaced.words().list().join(" ")
}

// Drops the unseen characters, apart from those that join or shape a letter or an emoji. Those have
// no direction, so what's left can't reorder anything.
fn without_strays(text: Str) -> Text {
  if not text.chars.any(is_unseen) { return text }
  var kept = ""
  for symbol in unicode.graphemes(text) {
    keeps_joiners = symbol.chars.any(takes_joiners)
    for character in symbol.chars {
      if not is_unseen(character) or (keeps_joiners and is_joiner(character)) {
        kept.push_char(character)
      }
    }
  }

  kept
}

table is_joiner(character: Char) -> Bool {
  '\u{200c}'..='\u{200d}'   => true  // the non-joiner and the joiner
  '\u{fe00}'..='\u{fe0f}'   => true  // variation selectors
  '\u{e0100}'..='\u{e01ef}' => true  // more of those, for Chinese characters
  '\u{180b}'..='\u{180f}'   => true  // Mongolian's own
  '\u{e0020}'..='\u{e007f}' => true  // the tags that spell a flag
  else                      => false
}

// Unicode lists the first and the last code point of each range.
const emoji_bounds = unicode.property_ranges("Emoji") else panic("Unicode has emoji")
const emoji: List<(Int, Int)> = emoji_bounds.chunks(2).map(range => (range[0], range[1]))

fn takes_joiners(character: Char) -> Bool {
  code = Int(character)
  if code < 128 or is_unseen(character) { return false }
  unicode.is_word_char(character) or emoji.any(((first, last)) => first <= code <= last)
}

// ## Matching words

// Whether they're the same words, and so are counted together.
pub fn match_loosely(a: Str, b: Str) -> Bool { loose_key(a) == loose_key(b) }

// Whether they also look the same, apart from capitals, spacing and apostrophes, so that one can be
// shown for the other. A joined emoji and its parts only match loosely.
pub fn match_strictly(a: Str, b: Str) -> Bool {
  unicode.equals_no_case(strict_form(a), strict_form(b))
}

// Sets aside capitals, spacing, the shape of an apostrophe, and anything that can't be seen.
pub fn loose_key(text: Str) -> Text {
  var plain = ""
  for character in text.chars {
    if not is_unseen(character) { plain.push_char(straightened(character)) }
  }

  unicode.name_key(respaced(plain))
}

fn strict_form(text: Str) -> Text {
  var plain = ""
  for character in tidy(text).chars { plain.push_char(straightened(character)) }

  unicode.nfd(plain)
}

fn straightened(character: Char) -> Char {
  if character is '‘' | '’' | 'ʼ' { '\'' } else { character }
}
