// A reviewer's work on items: seeing them, approving frozen ones and settling unconfirmed ones.
part of state

pub fn State.show(edit self, ids: [ItemId], sighting: Sighting) {
  claim every id: ItemId {
    is_at_most_shown((old @items).row(id), @items.row(id), sighting)
  }

  claim every id: ItemId { ids.has(id) or @items.row(id) == (old @items).row(id) }

  for id in ids { _ = @items.update(id, item => item.show(sighting)) }
}

// Approves the selected items that a review showed, and returns how many there were.
pub fn State.approve(edit self, selection: Selection, sighting: Sighting) -> Size {
  claim every id: ItemId {
    is_at_most_approved((old @items).row(id), @items.row(id), sighting)
  }

  claim every id: ItemId {
    selection.names(id) or @items.row(id) == (old @items).row(id)
  }

  selected = @select(selection)
  seen = selected.filter(id => @item(id).awaits_approval(sighting))
  if seen.is_empty() or (not selection.items.is_empty() and seen.size < selected.size) {
    fail refusal("that review doesn't cover those items as they are now, so review them again")
  }

  prove every id in seen { selection.names(id) }
  for id in seen { _ = @items.update(id, item => item.approve(sighting)) }

  seen.size
}

pub fn State.settle(edit self, id: ItemId, user: UserId) {
  var item = @requested_item(id)
  if not item.settle(user) { fail refusal("{id.label()} isn't unconfirmed") }
  @items.put(id, item)
}
