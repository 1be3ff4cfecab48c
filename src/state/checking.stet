// Keeping track of which items have been checked against the list of accounts.
part of state

pub fn State.list_accounts(edit self, holdings: [Holding]) {
  claim @accounts.edition > old @accounts.edition
  claim every id: ItemId { is_unchecked(@items.row(id)) == is_open(@items.row(id)) }

  // A list never unfreezes anything, or voids a review by itself.
  claim every id: ItemId { is_at_most_checked((old @items).row(id), @items.row(id)) }

  open = @items.all_by(it => it.open).keys()
  @accounts.replace(holdings)
  for done, id in open {
    invariant every key: ItemId { is_at_most_checked((old @items).row(key), @items.row(key)) }
    invariant every i in 0..done { @items.row(open[i])?.needs_check != false }

    _ = @items.update(id, item => item.require_check())
  }
}

pub fn State.is_checking(self, batch: Name) -> Bool {
  @items.count_by(it => it.unchecked, batch) > 0
}

pub fn State.has_unchecked_items(self) -> Bool { @items.all_by(it => it.unchecked).count() > 0 }

pub fn State.unchecked_batches(self) -> List<Name> {
  var batches = List<Name>()
  while @items.all_by(it => it.unchecked).after(batches.last()).limit(1).keys().pop() is some(id) {
    batches.push(id.batch)
  }

  batches
}

pub fn State.unchecked_items(self, batch: Name, limit: Int) -> List<(ItemId, Item)> {
  @items.all_with_key(it => it.unchecked, batch).limit(limit).to_list()
}

// Returns the batch's unchecked items that name this document.
pub fn State.unchecked_copies(self, batch: Name, document: Digest) -> List<ItemId> {
  claim every id in result { @items.row(id)?.letter.document == document }

  (first, last) = id_range(batch)
  copies = @items.all_with_key(it => it.document, document).from(first).through(last).keys()
  copies.filter(id => @item(id).awaits_check())
}

// The texts were searched for the accounts of that edition, so they say nothing of a later one's.
pub fn State.record_checks(edit self, edition: Edition, ended: [Check]) {
  // An item stays unchecked until it has a check of its own, against the current list.
  claim every id: ItemId {
    if is_unchecked((old @items).row(id)) and not is_unchecked(@items.row(id)) {
      edition == @accounts.edition and ended.any(check => check.id == id)
    }
  }

  // It then has the reason that its check calls for.
  claim if edition == @accounts.edition {
    every check in ended {
      every concern: Concern {
        if needs_reason(old self, check, concern) { has_reason(@items.row(check.id), concern) }
      }
    }
  }

  // It can only freeze, and never unfreeze.
  claim every id: ItemId {
    is_at_most_checked((old @items).row(id), @items.row(id))
      or is_at_most_frozen((old @items).row(id), @items.row(id))
  }

  claim @holds_new_findings(old self)

  if edition != @accounts.edition { return }

  flags = @note_findings(ended)
  @raise(flags)
  @finish_checks(ended.map(check => check.id))
}

fn State.finish_checks(edit self, ids: [ItemId]) {
  claim every id: ItemId { is_at_most_checked((old @items).row(id), @items.row(id)) }
  claim every id: ItemId { ids.has(id) or @items.row(id) == (old @items).row(id) }

  for id in ids { _ = @items.update(id, item => item.finish_check()) }
}

fn State.note_findings(edit self, ended: [Check]) -> List<Flag> {
  claim covers_checks(result, old self, ended)

  var flags = List<Flag>()
  for check in ended {
    if checks.note_finding(edit @reported, @accounts, @item(check.id), check) is some(finding) {
      flags.push(Flag { id: check.id, finding })
    }
  }

  flags
}

// Each reason that a check calls for is flagged, unless its item has it already.
spec fn covers_checks(flags: [Flag], state: State, ended: [Check]) -> Bool {
  every check in ended {
    every concern: Concern {
      if needs_reason(state, check, concern) {
        has_reason(state.items.row(check.id), concern)
          or screening.is_flagged_for(flags, check.id, concern)
      }
    }
  }
}

spec fn needs_reason(state: State, check: Check, concern: Concern) -> Bool {
  state.items.row(check.id) is some(item)
    and is_open(item)
    and calls_for(state.accounts, item.letter, check.reading) == concern
}

pub fn State.forget_reported(edit self, batch: Name) { @reported.forget(batch) }
