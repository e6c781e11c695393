// What a search takes to be the same text. Only the sought text is rewritten, as a pattern, so
// what's saved stays as it was typed, and no locale of the database's changes what's found.
import unicode

// Returns a regular expression for Postgres's `~`, which matches any text that has `sought` in it.
// It ignores case, the accents on Latin letters, and the shape of an apostrophe.
pub fn for_search(sought: Str) -> Text {
  var written = "", is_after_latin = false
  for typed in sought.chars {
    if is_after_latin and is_accent(typed) { continue }

    plain = plain_form(typed)
    written.add(if spellings.get(plain) is some(all) { "[{all}]" } else { escaped(plain) })
    is_after_latin = is_latin(plain)
    if is_after_latin { written.add(any_accents) }
  }

  written
}

// These two have the same ranges, which are the accents that are separate characters.
const any_accents: Str = "[\u{300}-\u{36f}\u{1ab0}-\u{1aff}\u{1dc0}-\u{1dff}\u{fe20}-\u{fe2f}]*"

fn is_accent(c: Char) -> Bool {
  c is '\u{300}'..='\u{36f}' | '\u{1ab0}'..='\u{1aff}' | '\u{1dc0}'..='\u{1dff}'
    | '\u{fe20}'..='\u{fe2f}'
}

fn is_latin(c: Char) -> Bool { unicode.script(c) is :latin }

// Two characters match if this is the same for both. It goes by upper case, so that ı matches I.
fn plain_form(c: Char) -> Char {
  if c is '‘' | '’' { return '\'' }
  bare = if is_latin(c) { unicode.nfd("{c}").char_list()[0] } else { c }
  unicode.fold_char(unicode.upper_char(bare))
}

// All the characters that have each plain form, if there's more than one.
const spellings: Map<Char, Text> = find_spellings()

fn find_spellings() -> Map<Char, Text> {
  var found = Map<Char, Text>()
  for code in 0..0x20000 {  // No later character has a case or an accent.
    c = Char.of(u32(code)) else continue
    plain = plain_form(c)
    if plain != c { found.get_or_insert(plain, "{plain}").push_char(c) }
  }

  found
}

// These are the characters that mean something in a pattern.
fn escaped(c: Char) -> Text {
  if `\^$.|?*+()[]{}`.contains("{c}") { `\` + "{c}" } else { "{c}" }
}
