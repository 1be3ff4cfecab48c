// Looks for what's suspicious about a batch. These functions only read, and State acts on what they
// find.
import ./address_book { AddressBook }
import ./findings { Flag }
import ./item { ItemId, Letter }
import ./names { Name }
import ./state { State }

// Screens a batch that has just been added to the state.
pub fn screen(state: State, batch: Name) -> List<Flag> {
  items = state.items_in(batch)
  items.filter_map(((id, item)) => unapproved_address(state.book, id, item.letter))
}

// Flags the open items whose addresses were approved, and no longer are.
pub fn withdrawn_addresses(state: State, earlier: AddressBook) -> List<Flag> {
  state.open_items()
    .filter(((_, item)) => earlier.is_approved(item.letter.client, item.letter.address))
    .filter_map(((id, item)) => unapproved_address(state.book, id, item.letter))
}

fn unapproved_address(book: AddressBook, id: ItemId, letter: Letter) -> Flag? {
  Letter { client, address, .. } = letter
  if book.is_approved(client, address) { return none }
  detail = if book.approved_owner(address) is some(owner) {
    "{address} is approved for {owner}, and not for {client}"
  } else if book.has_client(client) {
    "{address} isn't one of {client}'s approved addresses"
  } else {
    "{client} has no approved address"
  }

  Flag(id, :unapproved_address, detail)
}
