// Finds the accounts that a text shows.
import ./names { Account, is_alphanumeric }

// A list's accounts come in few sizes, so each word of a text needs few lookups.
pub type Finder { accounts: Map<List<u8>, Account>, sizes: List<Int> }
  claim every spelling, _ in @accounts { @sizes.has(spelling.size) }

pub fn Finder.new(accounts: [Account]) -> Finder {
  claim every account in accounts { result.accounts.get(account.bytes) == account }

  Finder {
    accounts: Map.of(accounts, account => (copy account.bytes, account)),
    sizes: Set.of(accounts.map(account => account.size)).keys().sorted(),
  }
}

// Returns them in the order in which they begin. They may overlap.
pub fn Finder.shown_in(self, text: [u8]) -> Set<Account> {
  claim every start in 0..text.size { @misses_none_at(start, @sizes, text, result) }

  var shown = Set<Account>()
  for start in 0..text.size {
    if not is_alphanumeric(text[start]) or is_in_word(text, start - 1) { continue }
    for done, size in @sizes {
      invariant every earlier in 0..start { @misses_none_at(earlier, @sizes, text, shown) }
      invariant @misses_none_at(start, @sizes[..done], text, shown)

      end = start + size
      if end > text.size or is_in_word(text, end) { continue }
      if @accounts.get(text[start..end]) is some(account) { shown.add(account) }
    }
  }

  shown
}

// Each account of those sizes that begins there, and that no letter or digit touches, was found.
spec fn Finder.misses_none_at(
  self,
  start: Int,
  sizes: [Int],
  text: [u8],
  found: Set<Account>,
) -> Bool {
  every size in sizes {
    if 0 <= start <= start + size <= text.size
        and is_in_word(text, start)
        and not is_in_word(text, start - 1)
        and not is_in_word(text, start + size)
        and @accounts.get(text[start..start + size]) is some(account) {
      found.has(account)
    }
  }
}

fn is_in_word(text: [u8], at: Int) -> Bool { text.get(at) is some(byte) and is_alphanumeric(byte) }
