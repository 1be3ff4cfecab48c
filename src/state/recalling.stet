// Recalling items.
part of state

pub fn State.recall(edit self, selection: Selection, user: UserId) -> Recalled {
  claim every id: ItemId { is_at_most_recalled((old @items).row(id), @items.row(id)) }
  claim if succeeds {
    result.batch == selection.batch and are_recalled(self, result.batch, result.recalled)
  }

  // It misses nothing that could be stopped.
  claim if succeeds {
    every id: ItemId {
      if selection.names(id) and id.number >= 1 { @items.row(id)?.stage is not some(:waiting) }
    }
  }

  batch = selection.batch
  var recalled = List<Int>(), too_late = List<Int>()
  numbers = @select(selection).map(id => id.number)
  for done, number in numbers {
    invariant every i in 0..done {
      @items.row(ItemId { batch, number: numbers[i] })?.stage is not some(:waiting)
    }

    id = ItemId { batch, number }
    var item = @item(id)
    if item.recall(user) { recalled.push(number) } else { too_late.push(number) }
    @items.put(id, item)
  }

  Recalled { batch, recalled, too_late }
}

spec fn are_recalled(state: State, batch: Name, numbers: [Int]) -> Bool {
  every number in numbers {
    state.items.row(ItemId { batch, number })?.stage is some(:recalled(_))
  }
}
