// Decides whether a document is its client's, by the accounts that its text shows.
import ./accounts { AccountList }
import ./findings { Finding }
import ./item { ItemId, Letter }
import ./names { Account, Name }

const max_named_accounts = 5

// The listed accounts that a document's text shows, in its order, or why there's no text.
pub type Reading = shown(Set<Account>) | failed(why: Text)

pub data Check { id: ItemId, reading: Reading }

pub fn judge(list: AccountList, letter: Letter, reading: Reading) -> Finding? {
  match reading {
    :failed(why) => Finding { concern: :unchecked_document, detail: why }
    :shown(shown) =>
      foreign_account(list, letter.client, shown) else missing_account(list, letter, shown)
  }
}

fn foreign_account(list: AccountList, client: Name, shown: Set<Account>) -> Finding? {
  foreign = shown.keys().filter(account => not list.holds(client, account))
  if foreign.is_empty() { return none }

  named =
    foreign.first_items(max_named_accounts).map(account => "{account} ({list.holder(account)})")
  count = foreign.size.with_noun("account that isn't", "accounts that aren't")
  rest = if foreign.size > named.size { ", and more" } else { "" }
  detail = "the text shows {count} {client}'s: {named.join(", ")}{rest}"
  Finding { concern: :foreign_account, detail }
}

fn missing_account(list: AccountList, letter: Letter, shown: Set<Account>) -> Finding? {
  if letter.is_public or shown.any(account => list.holds(letter.client, account)) { return none }
  detail = "the text shows no account that's listed for {letter.client}"
  Finding { concern: :missing_account, detail }
}
