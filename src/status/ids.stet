// Says when two freelancers' ids are the same.
import unicode

// Two ids are one person's if they have the same key.
pub fn key(id: Str) -> Text {
  claim result == unicode.name_key(Text.from_chars(visible(id)))

  // These go first, since one could hide a space at either end, or part a letter from its accent.
  unicode.name_key(Text.from_chars(id.char_list().filter(c => not is_invisible(c))))
}

fn is_invisible(c: Char) -> Bool {
  c is '\u{ad}' | '\u{200b}'..='\u{200f}' | '\u{2060}' | '\u{feff}'
}

pub spec fn visible(id: Str) -> [Char] {
  id.char_list().filter(c => not (Int(c) is 0xad | 0x200b..=0x200f | 0x2060 | 0xfeff))
}
