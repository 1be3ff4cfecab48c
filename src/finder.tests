import random

fn shown(accounts: [Account], text: [u8]) -> List<Account> {
  Finder(accounts).shown_in(text).keys()
}

test "an account is shown unless a letter or a digit touches it" {
  expect shown(["1001-01"], each("1001-01", "No. 1001-01.", "_1001-01-5", "é1001-01é"))
    == ["1001-01"]
  expect shown(["1001-01"], each("", "11001-01", "X1001-01", "1001-011", "1001-01a", "1001-0"))
    == []
}

test "an account has to be spelled exactly" {
  expect shown(["CH93 0076"], each("ch93 0076", "CH930076", "CH93  0076", "CH93\n0076")) == []
}

test "a text needn't be UTF-8" {
  expect shown(["1001-01"], concat([[0xff, 0], "1001-01", [0xc3]])) == ["1001-01"]
}

test "accounts that overlap are all found, once each, in the text's order" {
  accounts: List<Account> = ["01-5 77", "1001-01-5", "1001-01", "2002-01"]
  expect shown(accounts, "2002-01 1001-01-5 77 2002-01")
    == ["2002-01", "1001-01", "1001-01-5", "01-5 77"]
}

// The accounts are cut from the text, so that most of them occur in it, with or without neighbors.
test "the finder agrees with a search for each account at each place" (seed: u64) {
  var rng = random.new(seed)
  text = List.filled_by(200, _ => "11aZ -./"[rng.below(8)]).utf8_lossy()
  pieces = List.filled_by(60, _ => {
    size = 6 + rng.below(if rng.below(2) == 0 { 3 } else { 59 })
    start = rng.below(text.size - size + 1)
    copy text[start..start + size]
  })

  accounts = Set.of(pieces.filter_map(piece => Account.of(piece))).keys()
  padded = " {text} "
  var expected = List<Account>()
  for start in 1..=text.size {
    for account in accounts.sorted_by(each => each.size) {
      if padded[start..].starts_with(account)
          and " -./".has(padded[start - 1])
          and " -./".has(padded[start + account.size]) {
        expected.push_unique(account)
      }
    }
  }

  expect shown(accounts, text) == expected
}
