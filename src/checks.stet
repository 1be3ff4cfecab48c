// Decides whether a document is its client's, by the accounts that its text shows.
import ./accounts { AccountList }
import ./findings { Concern, Finding }
import ./item { Item, ItemId, Letter }
import ./names { Account, Name }
import ./reported { Reported }

const max_named_accounts = 5

// The listed accounts that a document's text shows, in its order, or why there's no text.
pub type Reading = shown(Set<Account>) | failed(why: Text)

// Items that name the same document share one reading.
pub data Check { id: ItemId, reading: Frozen<Reading> }

pub spec fn calls_for(list: AccountList, letter: Letter, reading: Reading) -> Concern? {
  :shown(shown) = reading else return :unchecked_document
  if any account in shown { not list.holds(letter.client, account) } { return :foreign_account }
  if shown.is_empty() and not letter.is_public { :missing_account } else { none }
}

// Returns none if the check found nothing that the item's reasons don't already cover.
pub fn note_finding(
  edit reported: Reported,
  list: AccountList,
  item: Item,
  check: Check,
) -> Finding? {
  claim if item.is_open() and calls_for(list, item.letter, check.reading) is some(concern) {
    result?.concern == concern or (result is none and item.has_finding(concern))
  } else {
    result is none
  }

  if not item.is_open() { return none }
  finding = try judge(list, item.letter, check.reading)
  is_known = item.has_finding(finding.concern)
  if finding.concern is :foreign_account and check.reading is :shown(shown) {
    own = shown.filter(account => list.holds(item.letter.client, account))
    if is_known and reported.accounts(check.id).has_all(shown.difference(own)) { return none }
    reported.replace(check.id, shown, own)
    return finding
  }

  if is_known { none } else { finding }
}

fn judge(list: AccountList, letter: Letter, reading: Reading) -> Finding? {
  claim result?.concern == calls_for(list, letter, reading)

  // What passes was read, and shows nobody else's account.
  claim if result is none {
    reading is :shown(shown) and every account in shown { list.holds(letter.client, account) }
  }

  match reading {
    :failed(why) => Finding { concern: :unchecked_document, detail: why }
    :shown(shown) =>
      foreign_account(list, letter.client, shown) else missing_account(list, letter, shown)
  }
}

fn foreign_account(list: AccountList, client: Name, shown: Set<Account>) -> Finding? {
  foreign = shown.keys().filter(account => not list.holds(client, account))
  if foreign.is_empty() { return none }

  named =
    foreign.first_items(max_named_accounts).map(account => "{account} ({list.holder(account)})")
  count = foreign.size.with_noun("account that isn't", "accounts that aren't")
  rest = if foreign.size > named.size { ", and more" } else { "" }
  detail = "the text shows {count} {client}'s: {named.join(", ")}{rest}"
  Finding { concern: :foreign_account, detail }
}

fn missing_account(list: AccountList, letter: Letter, shown: Set<Account>) -> Finding? {
  if letter.is_public or shown.any(account => list.holds(letter.client, account)) { return none }
  detail = "the text shows no account that's listed for {letter.client}"
  Finding { concern: :missing_account, detail }
}
