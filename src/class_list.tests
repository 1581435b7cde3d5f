import server/members
import server/saved_state
import ./state { database }

test "a name that's listed twice is refused at its later place" {
  ClassList { names: [] }.check()
  ClassList { names: ["dee", "eli", "dée"] }.check()
  for again in ["dee", "Dee", " DEE ", "ZOË", "Zoe\u{308}"] {
    ClassList { names: ["dee", "zoë", again, "Dee"] }.check() catch refusal {
      expect refusal.status == 400 and refusal.problems()[0].field == "names[2]"
      continue
    }

    expect false
  }
}

// Compares `login_key` with the lookup that a login uses, and returns whether it could: not every
// text may be an account's name.
fn compare_with_login(account: Str, typed: [Text]) -> Bool {
  var tx = saved_state.fake_tx("", Moment.epoch())
  _ = members.add_account(edit tx, account, members.no_password(), database) catch _ {
    return false
  }

  for name in typed {
    expect (login_key(name) == login_key(account)) == (tx.members.any_by_name(name) is not none)
  }

  true
}

test "names match just as they do at login" {
  names = [
    "ann|ANN| ann\t|\u{A0}ann|a\u{200D}nn|ａｎｎ|a nn|ann@example.com|Ann@Example.com",
    "Zoë|ZOE\u{308}|zoe|Straße|STRAẞE|strasse|ipek|İpek|ıpek|οδος|ΟΔΟΣ|ǰ|J\u{30C}|fia|ﬁa",
    "kim|\u{212A}im|\u{212A}IM|sam|ſam|\u{212A}\u{345}aa|\u{212A}ΙAA|ſé|ſÉ|می\u{200C}خو|میخو",
  ].flat_map(line => line.split('|').map(name => Text(name)))

  expect names.count(account => compare_with_login(account, names)) >= 30
}

fn forms_of(text: Str) -> List<Text> {
  [
    unicode.lower(text),
    unicode.upper(text),
    unicode.fold_simple(text),
    unicode.nfc(text),
    unicode.nfd(text),
    unicode.nfkc(text),
  ]
}

test "every letter that has another case or form matches as it does at login" {
  set_time_limit(120s)
  var compared = 0
  for code in 0x80..0x30000 {
    name = "a{Char.of(u32(code)) else continue}a"
    forms = forms_of(name)
    if forms.any(form => form != name) and compare_with_login(name, forms) { compared += 1 }
  }

  expect compared > 15_000
}

// Letters and marks whose folding depends on their neighbors.
const awkward = "aAkKsSiIjJ ;αΑιΙ\u{17F}\u{212A}\u{37E}\u{130}\u{1E9B}\u{1FB3}\u{1FBC}\u{390}"
  + "\u{301}\u{307}\u{308}\u{30C}\u{323}\u{345}\u{200D}"

test "mixtures of letters and marks match as they do at login" (picks: [u8; 4]) {
  chars = awkward.char_list()
  name = picks.map(pick => "{chars[pick % chars.size]}").join("")
  forms = forms_of(name) + [name]
  for account in forms { _ = compare_with_login(account, forms) }
}
