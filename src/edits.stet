// The words that State's claims use for what a change may do to an item. None stands for an item
// that isn't there.
import ./address_book { AddressBook }
import ./findings { Concern }
import ./item { Item, Letter, Sighting }
import ./names { Address, Name }

// No reviewer and no code is added to its record but the sighting's, and only while it's waiting.
pub spec fn is_at_most_shown(was: Item?, now: Item?, sighting: Sighting) -> Bool {
  (some(first), some(second)) = (was, now) else return was == now
  is_equally_far(first, second)
    and first.findings == second.findings
    and (first.clearance == second.clearance
      or (first.stage is :waiting
        and first.clearance is :frozen(earlier)
        and second.clearance is :frozen(later)
        and later.all(each => each == sighting or earlier.has(each))))
}

pub spec fn has_sighting(row: Item?, sighting: Sighting) -> Bool {
  row is some(item) and item.clearance is :frozen(sightings) and sightings.has(sighting)
}

pub spec fn is_at_most_approved(was: Item?, now: Item?, sighting: Sighting) -> Bool {
  (some(first), some(second)) = (was, now) else return was == now
  is_equally_far(first, second)
    and first.findings == second.findings
    and (first.clearance == second.clearance
      or (has_sighting(was, sighting) and second.clearance == :approved(sighting.reviewer)))
}

pub spec fn is_at_most_frozen(was: Item?, now: Item?) -> Bool {
  (some(first), some(second)) = (was, now) else return was == now
  first == second or (is_equally_far(first, second) and second.clearance == :frozen([]))
}

pub spec fn is_at_most_recalled(was: Item?, now: Item?) -> Bool {
  (some(first), some(second)) = (was, now) else return was == now
  first.letter == second.letter
    and first.held_until == second.held_until
    and first.unsent_runs == second.unsent_runs
    and first.clearance == second.clearance
    and first.findings == second.findings
    and (first.stage == second.stage or (first.stage is :waiting and second.stage is :recalled(_)))
}

// It may have longer to wait, but never less, and can be recalled if it could before.
pub spec fn is_at_most_postponed(was: Item?, now: Item?) -> Bool {
  (some(first), some(second)) = (was, now) else return was == now
  first.letter == second.letter
    and first.submitted_at == second.submitted_at
    and first.stage == second.stage
    and first.held_until <= second.held_until
    and first.unsent_runs == second.unsent_runs
    and first.clearance == second.clearance
    and first.findings == second.findings
    and first.needs_check == second.needs_check
}

pub spec fn is_open(row: Item?) -> Bool { row is some(item) and item.stage is :waiting | :sending }

pub spec fn is_sending(row: Item?) -> Bool { row is some(item) and item.stage is :sending }

// The item can't leave without a review that begins from now on.
pub spec fn is_held(row: Item?) -> Bool {
  not is_open(row) or (row is some(item) and item.clearance == :frozen([]))
}

spec fn is_equally_far(first: Item, second: Item) -> Bool {
  first.letter == second.letter
    and first.submitted_at == second.submitted_at
    and first.stage == second.stage
    and first.held_until == second.held_until
    and first.unsent_runs == second.unsent_runs
}

// The two items address the same private document to different clients.
pub spec fn are_twins(one: Item?, another: Item?) -> Bool {
  (some(first), some(second)) = (one, another) else return false
  first.letter.document == second.letter.document
    and first.letter.client != second.letter.client
    and not (first.letter.is_public and second.letter.is_public)
}

pub spec fn is_unapproved(book: AddressBook, row: Item?) -> Bool {
  row is some(item) and not book.is_approved(item.letter.client, item.letter.address)
}

// The item could still leave, and its address is in the earlier book but not in the later one.
pub spec fn is_withdrawn(earlier: AddressBook, later: AddressBook, row: Item?) -> Bool {
  is_open(row) and not is_unapproved(earlier, row) and is_unapproved(later, row)
}

// The client has had mail, or the address has, whatever its capitals, but never the two together.
pub spec fn is_redirected(book: AddressBook, letter: Letter) -> Bool {
  not book.was_used(letter.client, letter.address) and any client: Name, address: Address {
    book.was_used(client, address)
      and (client == letter.client or address.lower_ascii() == letter.address.lower_ascii())
  }
}

pub spec fn has_reason(row: Item?, concern: Concern) -> Bool {
  row is some(item) and item.findings.any(finding => finding.concern == concern)
}

// The other item counts toward a flood of that kind when the new one is submitted.
pub spec fn is_counted_with(new: Item?, other: Item?, concern: Concern) -> Bool {
  (some(first), some(second)) = (new, other) else return false
  (concern is :flood or (concern is :client_flood and second.letter.client == first.letter.client))
    and second.stage is not :recalled(_)
    and second.clearance is not :approved(_)
    and first.submitted_at - 24h < second.submitted_at <= first.submitted_at + 24h
}

// The other item takes the same document to the same client and address, and wasn't recalled.
pub spec fn repeats(letter: Letter, other: Item?) -> Bool {
  other is some(item)
    and item.stage is not :recalled(_)
    and item.letter.document == letter.document
    and item.letter.client == letter.client
    and item.letter.address == letter.address
}

pub spec fn is_unchecked(row: Item?) -> Bool { is_open(row) and row?.needs_check == true }

// Only its need for a check may have changed.
pub spec fn is_at_most_checked(was: Item?, now: Item?) -> Bool {
  (some(first), some(second)) = (was, now) else return was == now
  is_equally_far(first, second)
    and first.clearance == second.clearance
    and first.findings == second.findings
}
