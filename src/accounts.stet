// The list of which client holds which account.
import csv
import json { Json }
import server/store
import ./names { Account, Name }

pub data Holding { client: Name, account: Account }
pub Holding is Json
pub Holding is csv.Csv

// Lists are numbered from 1, in the order in which they were accepted.
pub type Edition = Int

// The key of a row says all that there is to say.
data Listed {}

// A client may have several accounts, and several clients may share one.
pub type AccountList {
  pub readonly edition: Edition = 0,
  holdings: store.Table<(Account, Name), Listed> = store.Table(),
}

pub AccountList is store.Tables

pub fn AccountList.new() -> AccountList { AccountList {} }

pub fn AccountList.replace(edit self, holdings: [Holding]) {
  @edition += 1
  @holdings.clear()
  for holding in holdings { @holdings.put((holding.account, holding.client), Listed {}) }
}
