// Postponing items.
part of state

pub fn State.postpone(edit self, selection: Selection, until: Uptime) -> Postponed {
  claim every id: ItemId { is_at_most_postponed((old @items).row(id), @items.row(id)) }

  // It only changes the open items that it names, and holds them no longer than was asked.
  claim every id: ItemId {
    @items.row(id) == (old @items).row(id)
      or (succeeds
        and selection.names(id)
        and is_open(@items.row(id))
        and @items.row(id)?.held_until == until)
  }

  // It misses nothing that could still leave, even if the sending command has it.
  claim if succeeds {
    every id: ItemId {
      if selection.names(id) and id.number >= 1 { stays_until(@items.row(id), until) }
    }
  }

  claim if succeeds {
    result.batch == selection.batch and are_postponed(self, result.batch, result.postponed, until)
  }

  var postponed = List<Int>(), too_late = List<Int>()
  ids = @select(selection)
  for done, id in ids {
    invariant every i in 0..done { stays_until(@items.row(ids[i]), until) }
    invariant every key: ItemId {
      @items.row(key) == (old @items).row(key)
        or (selection.names(key)
          and is_open(@items.row(key))
          and @items.row(key)?.held_until == until)
    }

    match @item(id).stage {
      :waiting => postponed.push(id.number)
      :sending | :sent | :unconfirmed | :settled(_) => too_late.push(id.number)
      :recalled(_) => {}
    }

    _ = @items.update(id, item => item.postpone(until))
  }

  Postponed { batch: selection.batch, postponed, too_late }
}

spec fn stays_until(row: Item?, until: Uptime) -> Bool {
  not is_open(row) or (row is some(item) and item.held_until >= until)
}

spec fn are_postponed(state: State, batch: Name, numbers: [Int], until: Uptime) -> Bool {
  every number in numbers {
    state.items.row(ItemId { batch, number }) is some(item)
      and item.stage is :waiting
      and item.held_until >= until
  }
}
