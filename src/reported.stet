// The accounts that each item's foreign_account reason counts. The reason only names five, and a
// later check has to know whether it has found any further one.
import server/store
import ./item { Digest, ItemId }
import ./names { Account, Name }
import ./spool

// All that a text showed, apart from those that were the client's own.
data Report { shown: Digest, own: Set<Account> }

// A failed mail merge may give each client everyone's statement. To save memory, items whose texts
// show the same accounts in the same order share one copy of them. If the orders differ, each has a
// copy of its own, and such a merge can use up the memory.
pub type Reported {
  reports: store.Table<(Name, Int), Report> = store.Table(),
  shown: store.Table<(Name, Digest), Set<Account>> = store.Table(),
}

pub Reported is store.Tables

pub fn Reported.new() -> Reported { Reported {} }

pub fn Reported.accounts(self, id: ItemId) -> Set<Account> {
  report = @reports.get((id.batch, id.number)) else return Set()
  shown = @shown.get((id.batch, report.shown)) else panic("it's kept as long as its reports")
  shown.difference(report.own)
}

pub fn Reported.replace(edit self, id: ItemId, shown: Set<Account>, take own: Set<Account>) {
  digest = spool.digest_of(shown.keys().join("\n"))
  if not @shown.has((id.batch, digest)) { @shown.put((id.batch, digest), shown) }
  @reports.put((id.batch, id.number), Report { shown: digest, own })
}

pub fn Reported.batches(self) -> Set<Name> {
  Set.of(@shown.all().keys().map(((batch, _)) => batch))
}

pub fn Reported.forget(edit self, batch: Name) {
  (reports, shown) = (@reports.all().under(batch).keys(), @shown.all().under(batch).keys())
  for key in reports { @reports.remove(key) }
  for key in shown { @shown.remove(key) }
}
