// Adding a batch.
part of state

// Adds a batch, unless it's here already because its script is trying again. Its holding period
// runs from `start`.
pub fn State.submit(
  edit self,
  name: Name,
  batch: Batch,
  letters: [Letter],
  policy: Policy,
  start: Uptime,
) {
  require start >= @uptime

  claim every id: ItemId {
    match ((old @items).row(id), @items.row(id)) {
      (none, some(added)) => added.stage is :waiting
        and added.clearance is not :approved(_)
        and added.held_until == start + policy.hold.ms()
        and added.needs_check == @accounts.exists()
      (was, now) => is_at_most_frozen(was, now)
    }
  }

  // Each row of a new batch becomes the item with that number.
  claim if succeeds and (old @batches).row(name) is none {
    @batches.row(name) == batch and has_letters(self, name, letters)
  }

  // A new item and its twin, whether that's new or old, are both held.
  claim every id: ItemId, other: ItemId {
    if (old @items).row(id) is none and are_twins(@items.row(id), @items.row(other)) {
      is_held(@items.row(id)) and is_held(@items.row(other))
    }
  }

  // One suspect item holds its whole batch.
  claim every id: ItemId {
    if (old @items).row(id) is none
        and @items.row(id) is some(added)
        and screening.is_suspect(self, id, added.letter) {
      @holds_batch(id.batch)
    }
  }

  // If a new item is part of a flood, so is each one that was counted with it and could still
  // leave.
  claim every id: ItemId, other: ItemId, concern: Concern {
    if (old @items).row(id) is none
        and has_reason(@items.row(id), concern)
        and is_counted_with(@items.row(id), (old @items).row(other), concern)
        and is_open(@items.row(other)) {
      has_reason(@items.row(other), concern)
    }
  }

  if @batches.has(name) {
    if @items_in(name).map(((_, item)) => item.letter) == letters { return }
    fail refusal("a different batch is already named {name}")
  }

  held_until = start + policy.hold.ms()
  @batches.insert(name, batch)
  for index, letter in letters {
    invariant every id: ItemId {
      match ((old @items).row(id), @items.row(id)) {
        (none, some(added)) => added.stage is :waiting
          and added.clearance is :ordinary
          and added.held_until == held_until
          and added.needs_check == @accounts.exists()
          and added.submitted_at == batch.submitted_at
          and added.findings.is_empty()
          and letters.has(added.letter)
          and id.batch == name
          and id.number >= 1
        (was, now) => was == now
      }
    }

    // The rows so far are stored under their own numbers.
    invariant has_letters(self, name, letters[..index])

    @items.insert(
      ItemId { batch: name, number: index + 1 },
      Item(letter, batch.submitted_at, held_until, needs_check: @accounts.exists()),
    )
  }

  @raise(screening.screen(self, name, letters, batch.submitted_at, policy.flood_floor))
}

spec fn has_letters(state: State, batch: Name, letters: [Letter]) -> Bool {
  every id: ItemId {
    if id.batch == batch and 1 <= id.number <= letters.size {
      state.items.row(id)?.letter == letters[id.number - 1]
    }
  }
}
