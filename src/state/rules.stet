// The rules that every change to the records has to follow. The store runs `rules` on each one.
part of state

pub State is saved_state.Stored {
  fn rules(before: State, after: State, edit tx: saved_state.Tx) {
    // These are proved, and a change that broke one would be refused too.
    kept_clock = tx.keeps_rule("the holding clock never goes back", after.uptime >= before.uptime)
    proved require kept_clock

    kept_batches = tx.keeps_rule("a batch keeps its documents' folder", after.keeps_batches(before))
    proved require kept_batches

    kept_items = tx.keeps_rule(
      "an item keeps its letter, and goes through its stages in order",
      after.keeps_items(before),
    )
    proved require kept_items

    kept_holds = tx.keeps_rule("no holding period is cut short", after.serves_holds(before))
    proved require kept_holds

    kept_frozen = tx.keeps_rule("a frozen item isn't sent", after.sends_nothing_frozen(before))
    proved require kept_frozen

    // This one is only checked as the daemon runs.
    tx.guard_rule(
      "a new finding freezes all that's left of its batch",
      after.freezes_for_findings(before),
    )

    kept_approvals = tx.keeps_rule(
      "only a reviewer who was shown an item can unfreeze it",
      after.clears_fairly(before),
    )
    proved require kept_approvals

    // These are only proved.
    if not tx.skips_proof {
      proved require if before.reviews_all_twins() { after.reviews_all_twins() }
      proved require if before.reviews_all_unapproved() { after.reviews_all_unapproved() }
      proved require after.holds_new_findings(before)
      proved require after.learns_used_addresses(before)
      proved require after.book.remembers(before.book)
      proved require after.holds_withdrawn(before)
      proved require after.sends_only_checked_batches(before)
      proved require after.checks_against_new_list(before)
    }
  }
}

// ## The rules that run

fn State.keeps_batches(self, before: State) -> Bool {
  @batches.all_old_rows(before.batches, _ => false)
}

fn State.keeps_items(self, before: State) -> Bool {
  @items.all_changes(before.items, (_, was, now) => match (was, now) {
    (none, some(added)) => added.stage is :waiting
    (some(first), some(second)) => first.letter == second.letter
      and second.unsent_runs >= first.unsent_runs
      and may_follow(first, second)
    (_, none) => false
  })
}

fn may_follow(was: Item, now: Item) -> Bool {
  match was.stage {
    :waiting => now.stage is :waiting | :sending | :recalled(_)
    :sending => now.stage is :sending | :sent | :unconfirmed
      or (now.stage is :waiting | :recalled(_) and now.unsent_runs > was.unsent_runs)
    :unconfirmed => now.stage is :unconfirmed | :settled(_)
    :sent | :settled(_) | :recalled(_) => now.stage == was.stage
  }
}

fn State.serves_holds(self, before: State) -> Bool {
  @items.all_changes(before.items, (_, was, now) => match (was, now) {
    (some(first), some(second)) => second.held_until >= first.held_until
      and (not is_leaving(first, second) or second.held_until <= @uptime)
    else => true
  })
}

fn State.sends_nothing_frozen(self, before: State) -> Bool {
  @items.all_changes(before.items, (_, was, now) => match (was, now) {
    (some(first), some(second)) => not (first.clearance is :frozen(_) and is_leaving(first, second))
    else => true
  })
}

fn is_leaving(was: Item, now: Item) -> Bool { was.stage is not :sending and now.stage is :sending }

fn State.freezes_for_findings(self, before: State) -> Bool {
  @items.all_changes(before.items, (id, was, now) => {
    (was?.findings else []) == (now?.findings else [])
      or @items.count_by(it => it.freezable, id.batch) == 0
  })
}

fn State.clears_fairly(self, before: State) -> Bool {
  @items.all_changes(before.items, (_, was, now) => match (was, now) {
    (some(first), some(second)) => is_fairly_cleared(first, second)
    (none, some(added)) => added.clearance is not :approved(_)
    (_, none) => true
  })
}

fn is_fairly_cleared(was: Item, now: Item) -> Bool {
  if now.findings != was.findings { return now.clearance == :frozen([]) }
  match (was.clearance, now.clearance) {
    (_, :frozen(_)) => true
    (:frozen(sightings), :approved(user)) => sightings.any(sighting => sighting.reviewer == user)
    (first, second) => first == second
  }
}

// ## The rules that are only proved

// No private document that's addressed to different clients is on its way out unreviewed.
spec fn State.reviews_all_twins(self) -> Bool {
  every id: ItemId, other: ItemId {
    if is_open(@items.row(id)) and are_twins(@items.row(id), @items.row(other)) {
      @items.row(id)?.clearance is some(:frozen(_) | :approved(_))
    }
  }
}

pub proof fn new_state_reviews_all_twins() { claim State {}.reviews_all_twins() }

// Nothing is on its way out unreviewed to an address that isn't approved for its client.
spec fn State.reviews_all_unapproved(self) -> Bool {
  every id: ItemId {
    if is_open(@items.row(id)) and is_unapproved(@book, @items.row(id)) {
      @items.row(id)?.clearance is some(:frozen(_) | :approved(_))
    }
  }
}

pub proof fn new_state_reviews_all_unapproved() { claim State {}.reviews_all_unapproved() }

// Nothing in the batch can leave without a review that begins from now on.
spec fn State.holds_batch(self, batch: Name) -> Bool {
  every id: ItemId { id.batch != batch or is_held(@items.row(id)) }
}

// A new finding freezes its batch, and voids the batch's reviews.
spec fn State.holds_new_findings(self, before: State) -> Bool {
  every id: ItemId {
    (@items.row(id)?.findings else []) == (before.items.row(id)?.findings else [])
      or @holds_batch(id.batch)
  }
}

// The book learns where each item was sent.
spec fn State.learns_used_addresses(self, before: State) -> Bool {
  every id: ItemId {
    if is_sending(before.items.row(id)) and @items.row(id) is some(item) and item.stage is :sent {
      @book.was_used(item.letter.client, item.letter.address)
    }
  }
}

// Withdrawing an address voids an approval that was given before.
spec fn State.holds_withdrawn(self, before: State) -> Bool {
  every id: ItemId {
    if is_withdrawn(before.book, @book, @items.row(id)) { is_held(@items.row(id)) }
  }
}

// Nothing leaves while an item of its batch is unchecked.
spec fn State.sends_only_checked_batches(self, before: State) -> Bool {
  every id: ItemId, other: ItemId {
    if is_sending(@items.row(id)) and not is_sending(before.items.row(id)) {
      other.batch != id.batch or not is_unchecked(before.items.row(other))
    }
  }
}

// A new list leaves every open item unchecked. Once there's a list, so is each new item.
spec fn State.checks_against_new_list(self, before: State) -> Bool {
  every id: ItemId {
    if @accounts.edition != before.accounts.edition
        or (@accounts.edition != 0 and before.items.row(id) is none) {
      is_unchecked(@items.row(id)) == is_open(@items.row(id))
    }
  }
}
