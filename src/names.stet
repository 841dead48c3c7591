// Says which user names are the same person, and which are nobody.
import unicode

const dot_above = '\u{307}'

// Two names have the same key if they differ only in case, in spaces at either end or in Unicode
// composition. Since a name's language isn't known, i, I, ı and İ are one letter.
pub fn name_key(name: Str) -> Text {
  // This leaves ı as it is, and turns İ into an i with a separate dot.
  key = unicode.name_key(name)
  if key.contains("ı") or key.contains("\u{307}") { with_plain_i(key) } else { key }
}

// A name that is empty, or only spaces, is nobody.
pub fn is_blank(name: Str) -> Bool { unicode.trim(name).is_empty() }

fn with_plain_i(key: Str) -> Text {
  var plain = "", is_on_i = false
  for c in unicode.nfd(key).chars {
    if is_on_i and c == dot_above { continue }
    is_on_i = c is 'i' | 'ı' or is_on_i and sorts_before_dot(c)
    plain.push_char(if c == 'ı' { 'i' } else { c })
  }

  unicode.nfc(plain)
}

// Whether this is an accent that Unicode puts between a letter and its dot, as it does those below.
fn sorts_before_dot(c: Char) -> Bool { not unicode.nfd("{dot_above}{c}").starts_with("\u{307}") }

// stuck.json holds keys, and those of earlier versions are the library's.
test "a key, or the library's key, stands for the same person as its name" (name: Text) {
  expect name_key(name_key(name)) == name_key(name)
  expect name_key(unicode.name_key(name)) == name_key(name)
}
