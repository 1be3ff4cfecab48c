// The list of which client holds which account.
import csv
import json { Json }
import server/store
import ./names { Account, Name }

pub data Holding { client: Name, account: Account }
pub Holding is Json
pub Holding is csv.Csv

// Lists are numbered from 1, in the order in which they were accepted.
pub type Edition = Int where it >= 0

// The key of a row says all that there is to say.
data Listed {}

// A client may have several accounts, and several clients may share one.
pub type AccountList {
  pub readonly edition: Edition = 0,
  holdings: store.Table<(Account, Name), Listed> = store.Table(),
}

pub AccountList is store.Tables

pub fn AccountList.new() -> AccountList { AccountList {} }

pub fn AccountList.exists(self) -> Bool { @edition > 0 }

pub fn AccountList.holds(self, client: Name, account: Account) -> Bool {
  @holdings.has((account, client))
}

// A shared account comes once for each of its holders.
pub fn AccountList.all(self) -> List<Account> {
  @holdings.all().keys().map(((account, _)) => account)
}

// Returns one of the clients who hold a listed account.
pub fn AccountList.holder(self, account: Account) -> Name {
  (_, client) = @holdings.all().under(account).limit(1).keys().pop() else panic("it's listed")
  client
}

pub fn AccountList.replace(edit self, holdings: [Holding]) {
  claim @edition > old @edition
  claim every client: Name, account: Account {
    @holds(client, account) == holdings.has(Holding { client, account })
  }

  @edition += 1
  @holdings.clear()
  for holding in holdings { @holdings.put((holding.account, holding.client), Listed {}) }
}
