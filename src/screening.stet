// Looks for what's suspicious about a batch. These functions only read, and State acts on what they
// find.
import ./address_book { AddressBook }
import ./edits { is_redirected, is_unapproved, is_withdrawn, repeats }
import ./findings { Concern, Flag }
import ./floods { Scope }
import ./item { Digest, Item, ItemId, Letter }
import ./names { Name }
import ./shifts
import ./state { State }

const rerun_window = 24h

// Screens a batch that has just been added to the state.
pub fn screen(
  state: State,
  batch: Name,
  letters: [Letter],
  now: Moment,
  flood_floor: Int,
) -> List<Flag> {
  claim every letter in letters { flags_twins(result, state, letter.document) }
  claim every id: ItemId {
    if id.batch == batch
        and id.number >= 1
        and state.items.row(id) is some(item)
        and is_suspect(state, id, item.letter) {
      is_flagged(result, id)
    }
  }

  claim flags_whole_floods(result, state, now)

  items = state.items_in(batch)
  var flags = suspect_rows(state, items)
    + flood(state, floods.everyone, :flood, now, flood_floor)
    + client_floods(state, letters, now)

  var checked = Set<Digest>()
  for done, letter in letters {
    invariant flags_whole_floods(flags, state, now)
    invariant every document in checked { flags_twins(flags, state, document) }
    invariant every i in 0..done { checked.has(letters[i].document) }

    if checked.add(letter.document) { flags.append(shared_document(state, batch, letter.document)) }
  }

  flags
}

// The item's address is unapproved or has changed, or it's a duplicate.
pub spec fn is_suspect(state: State, id: ItemId, letter: Letter) -> Bool {
  not state.book.is_approved(letter.client, letter.address)
    or is_redirected(state.book, letter)
    or is_duplicate(state, id, letter)
}

spec fn is_duplicate(state: State, id: ItemId, letter: Letter) -> Bool {
  any other: ItemId { other != id and repeats(letter, state.items.row(other)) }
}

spec fn is_flagged(flags: [Flag], id: ItemId) -> Bool { flags.any(flag => flag.id == id) }

pub spec fn is_flagged_for(flags: [Flag], id: ItemId, concern: Concern) -> Bool {
  flags.any(flag => flag.id == id and flag.finding.concern == concern)
}

// If an item from `now` is flagged for a flood, each open one that counts with it is too, unless it
// already has the reason.
spec fn flags_whole_floods(flags: [Flag], state: State, now: Moment) -> Bool {
  every flag in flags {
    every other: ItemId {
      if state.items.row(flag.id)?.submitted_at == now
          and edits.is_counted_with(
            state.items.row(flag.id),
            state.items.row(other),
            flag.finding.concern,
          )
          and edits.is_open(state.items.row(other)) {
        edits.has_reason(state.items.row(other), flag.finding.concern)
          or is_flagged_for(flags, other, flag.finding.concern)
      }
    }
  }
}

spec fn names_no_flood(flags: [Flag]) -> Bool {
  every flag in flags { flag.finding.concern is not :flood | :client_flood }
}

// Every item that has this document, and has a twin, is flagged.
spec fn flags_twins(flags: [Flag], state: State, document: Digest) -> Bool {
  every id: ItemId, other: ItemId {
    if state.items.row(id)?.letter.document == document
        and edits.are_twins(state.items.row(id), state.items.row(other)) {
      is_flagged(flags, id)
    }
  }
}

// Flags the open items whose addresses were approved, and no longer are.
pub fn withdrawn_addresses(state: State, earlier: AddressBook) -> List<Flag> {
  claim every id: ItemId {
    if is_withdrawn(earlier, state.book, state.items.row(id)) { is_flagged(result, id) }
  }

  were_approved = state.open_items()
    .filter(((_, item)) => earlier.is_approved(item.letter.client, item.letter.address))
  unapproved_addresses(state.book, were_approved)
}

fn suspect_rows(state: State, items: [(ItemId, Item)]) -> List<Flag> {
  claim names_no_flood(result)
  claim every row in items {
    if is_suspect(state, row.0, row.1.letter) { is_flagged(result, row.0) }
  }

  unapproved_addresses(state.book, items)
    + items.filter_map(((id, item)) => changed_address(state.book, id, item.letter))
    + shifted_list(state.book, items)
    + items.filter_map(((id, item)) => duplicate(state, id, item))
}

fn unapproved_addresses(book: AddressBook, items: [(ItemId, Item)]) -> List<Flag> {
  claim every row in items {
    if is_unapproved(book, row.1) { is_flagged(result, row.0) }
  }

  items.filter_map(((id, item)) => unapproved_address(book, id, item.letter))
}

fn unapproved_address(book: AddressBook, id: ItemId, letter: Letter) -> Flag? {
  claim result?.id == if book.is_approved(letter.client, letter.address) { none } else { id }

  Letter { client, address, .. } = letter
  if book.is_approved(client, address) { return none }
  detail = if book.approved_owner(address, client) is some(owner) {
    "{address} is approved for {owner}, and not for {client}"
  } else if book.has_client(client) {
    "{address} isn't one of {client}'s approved addresses"
  } else {
    "{client} has no approved address"
  }

  Flag(id, :unapproved_address, detail)
}

// This catches a mistake in the approved list itself. A new client at a new address is ordinary.
fn changed_address(book: AddressBook, id: ItemId, letter: Letter) -> Flag? {
  claim if book.is_approved(letter.client, letter.address) and is_redirected(book, letter) {
    result?.id == id
  }

  Letter { client, address, .. } = letter
  if not book.is_approved(client, address) or book.was_used(client, address) { return none }
  detail = if book.earlier_owner(address, client) is some(owner) {
    "{address} has had mail for {owner}, and never for {client}"
  } else {
    "{client}'s mail has gone to {try book.earlier_address(client)}, and never to {address}"
  }

  Flag(id, :changed_address, detail)
}

fn shifted_list(book: AddressBook, items: [(ItemId, Item)]) -> List<Flag> {
  rows = items.map(((_, item)) => shifts.Row {
    client: item.letter.client,
    owner: other_owner(book, item.letter),
  })

  shifts.find(rows).map(shift => {
    direction = if shift.distance > 0 { "below" } else { "above" }
    rows_away = "{shift.distance.abs().with_noun("row", "rows")} {direction}"
    Flag(
      items[shift.index].0,
      :shifted_list,
      "several addresses, like this one, belong to the client {rows_away}",
    )
  })
}

// Returns another client whose address this seems to be.
fn other_owner(book: AddressBook, letter: Letter) -> Name? {
  Letter { client, address, .. } = letter
  approved = if book.is_approved(client, address) {
    none
  } else {
    book.approved_owner(address, client)
  }

  earlier = if book.was_used(client, address) { none } else { book.earlier_owner(address, client) }
  approved else earlier
}

fn duplicate(state: State, id: ItemId, item: Item) -> Flag? {
  // The prover can't follow a range of `same_file_name`'s keys, so the model checks that half.
  claim if is_duplicate(state, id, item.letter) { result?.id == id }

  same_document(state, id, item.letter) else same_file_name(state, id, item)
}

fn same_document(state: State, id: ItemId, letter: Letter) -> Flag? {
  delivery = (letter.document, letter.client, letter.address)
  same = state.items.all_with_key(it => it.delivery, delivery).limit(2).keys()
  other = try same.first_where(each => each != id)
  Flag(id, :duplicate, "{other.label()} is the same document, for the same client and address")
}

// A mailing that's run again may make its documents afresh, with other bytes.
fn same_file_name(state: State, id: ItemId, item: Item) -> Flag? {
  Letter { file_name, client, address, .. } = item.letter
  same = state.items
    .all_by(it => it.file_name)
    .from((file_name, client, address, item.submitted_at - rerun_window))
    .through((file_name, client, address, item.submitted_at + rerun_window))
    .limit(2)
    .keys()
  other = try same.first_where(each => each != id)
  detail = "{other.label()} has the same file name, for the same client and address, within a day"
  Flag(id, :duplicate, detail)
}

// Flags every copy of a private document that's addressed to more than one client, including those
// of earlier batches. A document is private if any of its copies is. Each batch that has it visits
// all the earlier copies, so many such batches get ever slower.
fn shared_document(state: State, batch: Name, document: Digest) -> List<Flag> {
  claim flags_twins(result, state, document)
  claim names_no_flood(result)

  if state.items.count_by(it => it.private_document, document) == 0 { return [] }
  copies = state.items.all_with_key(it => it.document, document).to_list()
  (new_id, new) =
    copies.first_where(((id, _)) => id.batch == batch) else panic("the batch has a copy")
  (other_id, other) =
    copies.first_where(((_, item)) => item.letter.client != new.letter.client) else return []

  copies.map(((id, item)) => {
    (twin, client) = if item.letter.client == new.letter.client {
      (other_id, other.letter.client)
    } else {
      (new_id, new.letter.client)
    }

    Flag(id, :shared_document, "{twin.label()} addresses the same private document to {client}")
  })
}

fn client_floods(state: State, letters: [Letter], now: Moment) -> List<Flag> {
  claim flags_whole_floods(result, state, now)

  clients = Set.of(letters.map(letter => letter.client)).keys()
  clients.flat_map(client => flood(state, client, :client_flood, now, floods.client_floor))
}

// Flags the open items that a flood counts, in any batch. It leaves out those that already have the
// reason, or each further submission would void their reviews.
fn flood(state: State, scope: Scope, concern: Concern, now: Moment, floor: Int) -> List<Flag> {
  require concern == if scope == floods.everyone { :flood } else { :client_flood }
  claim flags_whole_floods(result, state, now)

  // The window reaches ahead too, in case the date has been set back a little.
  (start, end) = (now - floods.window, now + floods.window)
  recent =
    state.items.all_by(it => it.unreviewed).after((scope, start)).through((scope, end)).count()
  busiest = state.volumes.busiest_day(scope, now)
  if not floods.is_flood(recent, busiest, floor) { return [] }

  whose = if scope == floods.everyone { "" } else { " for {scope}" }
  detail = "{recent} items{whose} within a day, where the busiest earlier day had {busiest}"
  counted = state.items
    .all_with_key(it => it.floodable, scope)
    .to_list()
    .filter(((_, item)) => start < item.submitted_at <= end)
  prove every row in counted {
    scope == floods.everyone or state.items.row(row.0)?.letter.client == scope
  }

  prove every id: ItemId {
    if state.items.row(id) is some(item)
        and (scope == floods.everyone or item.letter.client == scope)
        and item.is_open()
        and item.clearance is not :approved(_)
        and start < item.submitted_at <= end {
      edits.has_reason(item, concern) or counted.has((id, item))
    }
  }

  flags = counted.map(((id, _)) => Flag(id, concern, detail))
  prove every row in counted { is_flagged_for(flags, row.0, concern) }
  prove every flag in flags {
    flag.finding.concern == concern
      and (scope == floods.everyone or state.items.row(flag.id)?.letter.client == scope)
  }

  flags
}
