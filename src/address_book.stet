// The addresses that a reviewer has approved for each client.
import csv
import json { Json }
import server/store
import ./names { Address, Name }

pub data Recipient { client: Name, address: Address }
pub Recipient is Json
pub Recipient is csv.Csv

// The key of a row says all that there is to say.
data Listed {}

// A client may have several addresses, and several clients may share one.
pub type AddressBook { approved: store.Table<(Name, Address), Listed> = store.Table() }
pub AddressBook is store.Tables

pub fn AddressBook.new() -> AddressBook { AddressBook {} }

pub fn AddressBook.size(self) -> Size { @approved.size() }

pub fn AddressBook.replace_approved(edit self, recipients: [Recipient]) {
  @approved.clear()
  for Recipient { client, address } in recipients {
    @approved.put((client, names.canonical(address)), Listed {})
  }
}
