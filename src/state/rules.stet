// The rules that every change to the records has to follow. The store runs `rules` on each one.
part of state

pub State is saved_state.Stored {
  fn rules(before: State, after: State, edit tx: saved_state.Tx) {
    kept_clock = tx.keeps_rule("the holding clock never goes back", after.uptime >= before.uptime)
    proved require kept_clock

    batches_are_kept = after.batches.all_old_rows(before.batches, _ => false)
    kept_batches_are_kept = tx.keeps_rule("a batch keeps its documents' folder", batches_are_kept)
    proved require kept_batches_are_kept

    items_are_kept = after.items.all_changes(before.items, (_, was, now) => match (was, now) {
      (none, some(added)) => added.stage is :waiting
      (some(first), some(second)) => first.letter == second.letter
        and second.unsent_runs >= first.unsent_runs
        and may_follow(first, second)
      (_, none) => false
    })

    kept_items_are_kept = tx.keeps_rule(
      "an item keeps its letter, and goes through its stages in order",
      items_are_kept,
    )
    proved require kept_items_are_kept

    holds_are_served = after.items.all_changes(before.items, (_, was, now) => match (was, now) {
      (some(first), some(second)) => second.held_until >= first.held_until
        and (not is_leaving(first, second) or second.held_until <= after.uptime)
      else => true
    })

    kept_holds_are_served = tx.keeps_rule("no holding period is cut short", holds_are_served)
    proved require kept_holds_are_served

    frozen_items_stay = after.items.all_changes(before.items, (_, was, now) => match (was, now) {
      (some(first), some(second)) =>
        not (first.clearance is :frozen(_) and is_leaving(first, second))
      else => true
    })

    kept_frozen_items_stay = tx.keeps_rule("a frozen item isn't sent", frozen_items_stay)
    proved require kept_frozen_items_stay

    findings_freeze = after.items.all_changes(before.items, (id, was, now) => {
      (was?.findings else []) == (now?.findings else [])
        or after.items.count_by(it => it.freezable, id.batch) == 0
    })

    tx.guard_rule("a new finding freezes all that's left of its batch", findings_freeze)

    approvals_were_seen = after.items.all_changes(before.items, (_, was, now) => match (was, now) {
      (some(first), some(second)) => is_fairly_cleared(first, second)
      (none, some(added)) => added.clearance is not :approved(_)
      (_, none) => true
    })

    kept_approvals_were_seen =
      tx.keeps_rule("only a reviewer who was shown an item can unfreeze it", approvals_were_seen)
    proved require kept_approvals_were_seen

    if not tx.skips_proof {
      proved require if before.reviews_all_twins() { after.reviews_all_twins() }
      proved require if before.reviews_all_unapproved() { after.reviews_all_unapproved() }

      // A new finding freezes its batch, as is guarded above, and voids the batch's reviews.
      proved require after.holds_new_findings(before)

      // The book learns where each item was sent, and never forgets.
      proved require every id: ItemId {
        if is_sending(before.items.row(id))
            and after.items.row(id) is some(item)
            and item.stage is :sent {
          after.book.was_used(item.letter.client, item.letter.address)
        }
      }

      proved require after.book.remembers(before.book)

      // Withdrawing an address voids an approval that was given before.
      proved require every id: ItemId {
        if is_withdrawn(before.book, after.book, after.items.row(id)) {
          is_held(after.items.row(id))
        }
      }

      // Nothing leaves while an item of its batch is unchecked.
      proved require every id: ItemId, other: ItemId {
        if is_sending(after.items.row(id)) and not is_sending(before.items.row(id)) {
          other.batch != id.batch or not is_unchecked(before.items.row(other))
        }
      }

      // A new list leaves every open item unchecked. Once there's a list, so is each new item.
      proved require every id: ItemId {
        if after.accounts.edition != before.accounts.edition
            or (after.accounts.edition != 0 and before.items.row(id) is none) {
          is_unchecked(after.items.row(id)) == is_open(after.items.row(id))
        }
      }
    }
  }
}

// No private document that's addressed to different clients is on its way out unreviewed.
spec fn State.reviews_all_twins(self) -> Bool {
  every id: ItemId, other: ItemId {
    if is_open(@items.row(id)) and are_twins(@items.row(id), @items.row(other)) {
      @items.row(id)?.clearance is some(:frozen(_) | :approved(_))
    }
  }
}

pub proof fn new_state_reviews_all_twins() { claim State {}.reviews_all_twins() }

// Nothing is on its way out unreviewed to an address that isn't approved for its client.
spec fn State.reviews_all_unapproved(self) -> Bool {
  every id: ItemId {
    if is_open(@items.row(id)) and is_unapproved(@book, @items.row(id)) {
      @items.row(id)?.clearance is some(:frozen(_) | :approved(_))
    }
  }
}

pub proof fn new_state_reviews_all_unapproved() { claim State {}.reviews_all_unapproved() }

// Nothing in the batch can leave without a review that begins from now on.
spec fn State.holds_batch(self, batch: Name) -> Bool {
  every id: ItemId { id.batch != batch or is_held(@items.row(id)) }
}

spec fn State.holds_new_findings(self, before: State) -> Bool {
  every id: ItemId {
    (@items.row(id)?.findings else []) == (before.items.row(id)?.findings else [])
      or @holds_batch(id.batch)
  }
}

fn may_follow(was: Item, now: Item) -> Bool {
  match was.stage {
    :waiting => now.stage is :waiting | :sending | :recalled(_)
    :sending => now.stage is :sending | :sent | :unconfirmed
      or (now.stage is :waiting | :recalled(_) and now.unsent_runs > was.unsent_runs)
    :unconfirmed => now.stage is :unconfirmed | :settled(_)
    :sent | :settled(_) | :recalled(_) => now.stage == was.stage
  }
}

fn is_fairly_cleared(was: Item, now: Item) -> Bool {
  if now.findings != was.findings { return now.clearance == :frozen([]) }
  match (was.clearance, now.clearance) {
    (_, :frozen(_)) => true
    (:frozen(sightings), :approved(user)) => sightings.any(sighting => sighting.reviewer == user)
    (first, second) => first == second
  }
}

fn is_leaving(was: Item, now: Item) -> Bool { was.stage is not :sending and now.stage is :sending }
