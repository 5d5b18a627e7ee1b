// Characters that have nothing of their own to show. README.md lists them.
import unicode

pub fn is_unseen(character: Char) -> Bool {
  is_control = character is '\u{0}'..='\u{1f}' | '\u{7f}'..='\u{9f}'
  (is_control and not character.is_space()) or unicode.is_default_ignorable(character)
}

pub fn looks_blank(text: Str) -> Bool {
  text.chars.all(character => character.is_space() or is_unseen(character))
}

// Drops the unseen characters, apart from those that join or shape a letter or an emoji. Those have
// no direction, so what's left can't reorder anything.
pub fn without_strays(text: Str) -> Text {
  if not text.chars.any(is_unseen) { return text }
  var kept = ""
  for symbol in unicode.graphemes(text) {
    keeps_joiners = symbol.chars.any(takes_joiners)
    for character in symbol.chars {
      if not is_unseen(character) or (keeps_joiners and is_joiner(character)) {
        kept.push_char(character)
      }
    }
  }

  kept
}

table is_joiner(character: Char) -> Bool {
  '\u{200c}'..='\u{200d}'   => true  // the non-joiner and the joiner
  '\u{fe00}'..='\u{fe0f}'   => true  // variation selectors
  '\u{e0100}'..='\u{e01ef}' => true  // more of those, for Chinese characters
  '\u{180b}'..='\u{180f}'   => true  // Mongolian's own
  '\u{e0020}'..='\u{e007f}' => true  // the tags that spell a flag
  else                      => false
}

// Unicode lists the first and the last code point of each range.
const emoji_bounds = unicode.property_ranges("Emoji") else panic("Unicode has emoji")
const emoji: List<(Int, Int)> = emoji_bounds.chunks(2).map(range => (range[0], range[1]))

fn takes_joiners(character: Char) -> Bool {
  code = Int(character)
  if code < 128 or is_unseen(character) { return false }
  unicode.is_word_char(character) or emoji.any(((first, last)) => first <= code <= last)
}
