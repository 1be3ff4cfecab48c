// The addresses that a reviewer has approved for each client, and those that mail has gone to.
import csv
import json { Json }
import server/store
import ./names { Address, Name }

pub data Recipient { client: Name, address: Address }
pub Recipient is Json
pub Recipient is csv.Csv

// The key of a row says all that there is to say.
data Listed {}

// The index is in lower case, since most mail servers take Ann@ and ann@ for one mailbox.
data ListedIndexes { address: store.Index<Text> }

ListedIndexes is store.Indexes<(Name, Address), Listed> {
  fn add_keys(edit self, pair: (Name, Address), _row: Listed) { @address.add(pair.1.lower_ascii()) }
}

type Pairs = store.Table<(Name, Address), Listed, store.InMemory, ListedIndexes>

// A client may have several addresses, and several clients may share one.
pub type AddressBook { approved: Pairs = store.Table(), used: Pairs = store.Table() }
pub AddressBook is store.Tables

pub fn AddressBook.new() -> AddressBook { AddressBook {} }

pub fn AddressBook.size(self) -> Size { @approved.size() }

pub fn AddressBook.is_approved(self, client: Name, address: Address) -> Bool {
  @approved.has((client, address))
}

pub fn AddressBook.has_client(self, client: Name) -> Bool { @approved.count_under(client) > 0 }

// Returns another client for which the address is approved.
pub fn AddressBook.approved_owner(self, address: Address, besides: Name) -> Name? {
  client_at(@approved, address, besides)
}

pub fn AddressBook.was_used(self, client: Name, address: Address) -> Bool {
  @used.has((client, address))
}

pub spec fn AddressBook.remembers(self, earlier: AddressBook) -> Bool {
  every client: Name, address: Address {
    if earlier.was_used(client, address) { @was_used(client, address) }
  }
}

// Returns another client whose mail has gone to the address.
pub fn AddressBook.earlier_owner(self, address: Address, besides: Name) -> Name? {
  claim every client: Name, spelling: Address {
    if @was_used(client, spelling) and spelling.lower_ascii() == address.lower_ascii() {
      result is not none or any own: Address { @was_used(besides, own) }
    }
  }

  client_at(@used, address, besides)
}

// Returns one of the addresses that the client's mail has gone to.
pub fn AddressBook.earlier_address(self, client: Name) -> Address? {
  claim every address: Address {
    if @was_used(client, address) { result is not none }
  }

  (_, earlier) = try @used.all().under(client).limit(1).keys().pop()
  earlier
}

// Returns the first client that's listed at the address, in any spelling, unless that's `besides`.
fn client_at(pairs: Pairs, address: Address, besides: Name) -> Name? {
  (client, _) =
    try pairs.all_with_key(it => it.address, address.lower_ascii()).limit(1).keys().pop()
  if client == besides { none } else { client }
}

pub fn AddressBook.replace_approved(edit self, recipients: [Recipient]) {
  claim @remembers(old self)
  claim every client: Name, address: Address {
    @is_approved(client, address) == lists(recipients, client, address)
  }

  @approved.clear()
  for done, recipient in recipients {
    invariant every client: Name, address: Address {
      @is_approved(client, address) == lists(recipients[..done], client, address)
    }

    @approved.put((recipient.client, names.canonical(recipient.address)), Listed {})
  }
}

spec fn lists(recipients: [Recipient], client: Name, address: Address) -> Bool {
  any listed in recipients {
    listed.client == client and names.canonical(listed.address) == address
  }
}

pub fn AddressBook.record_use(edit self, client: Name, address: Address) {
  @used.put((client, address), Listed {})
}
