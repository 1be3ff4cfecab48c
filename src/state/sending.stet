// Choosing the next item to send, and recording how its run ended.
part of state

// What the sending command needs.
pub data Parcel { letter: Letter, upload: UploadId }

pub fn State.has_unexpired_hold(self) -> Bool {
  @items.all_by(it => it.open).after(@uptime).count() > 0
}

pub fn State.being_sent(self) -> List<ItemId> { @items.all_by(it => it.being_sent).keys() }

// This steps over a batch that's being checked without visiting each of its items.
pub fn State.next_due(self, now: Uptime) -> ItemId? {
  var due = @items.all_by(it => it.sendable).through(now).limit(1).to_list()
  while due.pop() is some((id, item)) {
    if not @is_checking(id.batch) { return id }
    skipped = (item.held_until, id.batch)
    due = @items.all_by(it => it.sendable).after(skipped).through(now).limit(1).to_list()
  }

  none
}

// Returns none if the item can't go, as when something has happened to it since it was chosen.
pub fn State.start_sending(edit self, id: ItemId) -> Parcel? {
  claim (result is not none)
    == ((old @items).row(id) is some(was)
      and was.stage is :waiting
      and was.clearance is not :frozen(_)
      and was.held_until <= @uptime
      and not (old self).is_checking(id.batch))
  claim if result is some(parcel) {
    @items.row(id) is some(now)
      and now.stage is :sending
      and now.letter == parcel.letter
      and @batches.row(id.batch)?.upload == parcel.upload
  }

  var item = try @items.get(id)
  if @is_checking(id.batch) or not item.start_sending(@uptime) { return none }
  @items.put(id, item)
  Parcel { letter: item.letter, upload: @upload_of(id.batch) }
}

pub fn State.put_off(edit self, id: ItemId, now: Uptime) {
  claim @items.differs_only_at(old @items, id)
  claim if @items.row(id) is some(item) { item.held_until >= now + 60_000 }

  _ = @items.update(id, item => item.put_off(now))
}

pub fn State.finish_sending(edit self, id: ItemId, outcome: Outcome) {
  claim @items.differs_only_at(old @items, id)

  // An item can only wait again, or count as recalled, if the command certainly didn't send it.
  claim if is_sending((old @items).row(id)) {
    @items.row(id) is some(now) and match outcome {
      :sent => now.stage is :sent
      :unknown => now.stage is :unconfirmed
      :not_sent => now.stage is :waiting | :recalled(_)
    }
  } else {
    @items.row(id) == (old @items).row(id)
  }

  var item = @item(id)
  if item.stage is not :sending { return }  // An earlier try was saved after all.
  item.finish_sending(outcome, @uptime)
  if outcome is :sent {
    @book.record_use(item.letter.client, item.letter.address)
    @volumes.record_sent(item.letter.client, item.submitted_at)
  }

  @items.put(id, item)
}
