// Characters that have nothing of their own to show. README.md lists them.
import unicode

pub fn is_unseen(character: Char) -> Bool {
  is_control = character is '\u{0}'..='\u{1f}' | '\u{7f}'..='\u{9f}'
  (is_control and not character.is_space()) or unicode.is_default_ignorable(character)
}

pub fn looks_blank(text: Str) -> Bool {
  text.chars.all(character => character.is_space() or is_unseen(character))
}
