// Finds the accounts that a text shows.
import ./names { Account, is_alphanumeric }

// A list's accounts come in few sizes, so each word of a text needs few lookups.
pub type Finder { accounts: Map<List<u8>, Account>, sizes: List<Int> }

pub fn Finder.new(accounts: [Account]) -> Finder {
  Finder {
    accounts: Map.of(accounts, account => (copy account.bytes, account)),
    sizes: Set.of(accounts.map(account => account.size)).keys().sorted(),
  }
}

// Returns them in the order in which they begin. They may overlap.
pub fn Finder.shown_in(self, text: [u8]) -> Set<Account> {
  var shown = Set<Account>()
  for start in 0..text.size {
    if not is_alphanumeric(text[start]) or is_in_word(text, start - 1) { continue }
    for size in @sizes {
      end = start + size
      if end > text.size or is_in_word(text, end) { continue }
      if @accounts.get(text[start..end]) is some(account) { shown.add(account) }
    }
  }

  shown
}

fn is_in_word(text: [u8], at: Int) -> Bool { text.get(at) is some(byte) and is_alphanumeric(byte) }
