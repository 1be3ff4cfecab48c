// Giving items their reasons, and freezing their batches.
part of state

pub fn State.approve_addresses(edit self, recipients: [Recipient]) {
  claim every id: ItemId { is_at_most_frozen((old @items).row(id), @items.row(id)) }
  claim every id: ItemId {
    if is_withdrawn(old @book, @book, @items.row(id)) { @holds_batch(id.batch) }
  }

  earlier = copy @book
  @book.replace_approved(recipients)
  @raise(screening.withdrawn_addresses(self, earlier))
}

// Records findings about open items, and freezes their batches.
pub fn State.raise(edit self, flags: [Flag]) {
  claim only_freezes(old self, self)
  claim every flag in flags { is_held(@items.row(flag.id)) }
  claim @holds_new_findings(old self)
  claim adds_reasons(old self, self, flags)
  claim every flag in flags {
    if is_open((old @items).row(flag.id)) { @holds_batch(flag.id.batch) }
  }

  // All the reading comes first, since a walk makes the store's later edits in this change slower.
  to_freeze = @batch_mates(flags)
  @flag_items(flags)
  @freeze_items(to_freeze)
}

fn State.flag_items(edit self, flags: [Flag]) {
  claim only_freezes(old self, self)
  claim adds_reasons(old self, self, flags)
  claim every id: ItemId {
    @items.row(id) == (old @items).row(id)
      or (is_open((old @items).row(id)) and flags.any(raised => raised.id == id))
  }

  for done, flag in flags {
    invariant only_freezes(old self, self)
    invariant adds_reasons(old self, self, flags[..done])
    invariant every id: ItemId {
      @items.row(id) == (old @items).row(id)
        or (is_open((old @items).row(id)) and flags.any(raised => raised.id == id))
    }

    _ = @items.update(flag.id, item => item.flag(flag.finding))
  }
}

fn State.freeze_items(edit self, ids: [ItemId]) {
  claim only_freezes(old self, self)
  claim every id in ids { is_held(@items.row(id)) }
  claim every id: ItemId { @items.row(id)?.findings == (old @items).row(id)?.findings }

  for done, id in ids {
    invariant every i in 0..done { is_held(@items.row(ids[i])) }

    _ = @items.update(id, item => item.freeze())
  }
}

spec fn only_freezes(before: State, after: State) -> Bool {
  every id: ItemId {
    is_at_most_frozen(before.items.row(id), after.items.row(id))
      and before.items.row(id)?.needs_check == after.items.row(id)?.needs_check
  }
}

// Each open item has gained the reasons that it's flagged for, and no item has gained or lost
// others.
spec fn adds_reasons(before: State, after: State, flags: [Flag]) -> Bool {
  every id: ItemId, concern: Concern {
    has_reason(after.items.row(id), concern)
      == (has_reason(before.items.row(id), concern)
        or (is_open(before.items.row(id)) and screening.is_flagged_for(flags, id, concern)))
  }
}

// Returns what's left to freeze of each batch in which an open item is flagged.
fn State.batch_mates(self, flags: [Flag]) -> List<ItemId> {
  claim every flag in flags {
    if is_open(@items.row(flag.id)) { has_unheld_items(result, self, flag.id.batch) }
  }

  var batches = Set<Name>(), ids = List<ItemId>()
  for done, flag in flags {
    invariant every batch in batches { has_unheld_items(ids, self, batch) }
    invariant every i in 0..done {
      not is_open(@items.row(flags[i].id)) or batches.has(flags[i].id.batch)
    }

    if @item(flag.id).is_open() and batches.add(flag.id.batch) {
      ids.append(@items.all_with_key(it => it.freezable, flag.id.batch).keys())
    }
  }

  ids
}

spec fn has_unheld_items(ids: [ItemId], state: State, batch: Name) -> Bool {
  every id: ItemId {
    if id.batch == batch and not is_held(state.items.row(id)) { ids.has(id) }
  }
}
