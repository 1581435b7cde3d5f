// A class list names those who may ask to join a district.
import json { Json }
import unicode
import ./invalid

pub type ListedName = Text where not it.is_blank() and it.size <= 64, "must have 1 to 64 bytes"
pub type ListedNames = List<ListedName> where it.size <= 200, "must have up to 200 names"

// The names are kept as they were sent, and needn't have accounts.
pub data ClassList is Json { names: ListedNames }

// Fails with a 400 that names the first repeat.
pub fn ClassList.check(self) {
  var seen = Set<Text>()
  for i, name in @names {
    if not seen.add(login_key(name)) { fail invalid.field("names[{i}]", "is listed twice") }
  }
}

pub fn ClassList.login_keys(self) -> List<Text> {
  claim every key: Text {
    result.has(key) == @names.any(name => login_key(name) == key)
  }

  @names.map(name => login_key(name))
}

// Two names log in to the same account just when they have the same key. server/members can only
// compare a name with an account that exists, so this repeats its rule, and the tests compare them.
// `unicode.name_key` won't do, since it would let the owner of "Straße" in as "strasse".
pub fn login_key(name: Str) -> Text {
  bare = name.trim().replace("\u{200C}", "").replace("\u{200D}", "")  // Joiners don't count.

  // Folding would turn these into ASCII, as the Kelvin sign into k. A login keeps them apart.
  if bare.chars.any(char => char is '\u{17F}' | '\u{37E}' | '\u{1FEF}' | '\u{212A}') {
    return bare.lower_ascii()
  }

  unicode.nfc(unicode.fold_simple(unicode.nfc(bare)))
}
