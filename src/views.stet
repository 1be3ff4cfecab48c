// Turns saved items into what callers are shown.
import ./hold_clock { Uptime }
import ./item { Item, ItemId }
import ./names { Name }
import ./protocol { ItemView, Listing, Overview, Status, Summary }
import ./state { State }

pub fn overview(state: State) -> Overview {
  var batches = state.items.all_by(it => it.unfinished).keys().map(id => id.batch)
  batches.dedup()
  Overview { batches: batches.map(batch => summary(state, batch)) }
}

pub fn summary(state: State, batch: Name) -> Summary {
  var counts = Map<Text, Int>(), concerns = Map<Text, Int>()
  is_checking = state.is_checking(batch)
  for (_, item) in state.items_in(batch) {
    counts.increment(status(item, is_checking).name)
    for finding in item.findings { concerns.increment(finding.concern.name) }
  }

  if not counts.has(Status.frozen.name) { concerns.clear() }
  Summary { batch, counts, concerns }
}

pub fn listing(state: State, batch: Name, ids: [ItemId], now: Uptime) -> Listing {
  claim result.items.size == ids.size
  claim every i, id in ids {
    state.items.row(id) is some(item) and shows(result.items[i], id, item)
  }

  is_checking = state.is_checking(batch)
  items = ids.map(id => view(id, state.item(id), is_checking, now))
  Listing { summary: summary(state, batch), items }
}

// The view has all that a reviewer has to judge.
pub spec fn shows(shown: ItemView, id: ItemId, item: Item) -> Bool {
  shown.number == id.number
    and (shown.status is :frozen) == (item.stage is :waiting and item.clearance is :frozen(_))
    and shown.client == item.letter.client
    and shown.address == item.letter.address
    and shown.document == item.letter.file_name
    and shown.public == item.letter.is_public
    and shown.findings == item.findings
}

fn view(id: ItemId, item: Item, is_checking: Bool, now: Uptime) -> ItemView {
  // A postponement that came too late doesn't hold an item that's being sent.
  ms_left = if item.stage is :waiting { max(item.held_until - now, 0) } else { 0 }
  ItemView {
    number: id.number,
    status: status(item, is_checking),
    seconds_left: ms_left.ceil_div(1000),
    client: item.letter.client,
    address: item.letter.address,
    document: item.letter.file_name,
    public: item.letter.is_public,
    findings: item.findings,
    approved_by: if item.clearance is :approved(user) { user } else { none },
    recalled_by: if item.stage is :recalled(user) { user } else { none },
  }
}

// `is_checking` is about the item's whole batch.
fn status(item: Item, is_checking: Bool) -> Status {
  match item.stage {
    :waiting => if item.is_frozen() { :frozen } else if is_checking { :checking } else { :cooling }
    :sending => :sending
    :sent => :sent
    :unconfirmed => :unconfirmed
    :settled(_) => :settled
    :recalled(_) => :recalled
  }
}
