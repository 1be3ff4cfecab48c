// The indexes of the batches and the items. They're kept in memory, and aren't saved.
part of state

pub data BatchIndexes { upload: store.Index<UploadId> }

pub BatchIndexes is store.Indexes<Name, Batch> {
  fn add_keys(edit self, _name: Name, batch: Batch) { @upload.add_unique(batch.upload) }
}

pub data ItemIndexes {
  unfinished: store.Index<Name>,          // by batch
  open: store.Index<Uptime>,              // by the end of the holding period
  sendable: store.Index<(Uptime, Name)>,  // by that and batch, for those that need no review
  unchecked: store.Index<Name>,           // by batch, for those that are open
  being_sent: store.Index<Name>,          // by batch
  freezable: store.Index<Name>,           // by batch, for those that freezing would change
  document: store.Index<Digest>,
  private_document: store.Index<Digest>,
  delivery: store.Index<(Digest, Name, Address)>,  // for those that weren't recalled
  file_name: store.Index<(FileName, Name, Address, Moment)>,  // the same
  unreviewed: store.Index<(Scope, Moment)>,  // for those that weren't recalled or approved
  floodable: store.Index<Scope>,  // the same, if they're open and lack that flood's reason
}

pub ItemIndexes is store.Indexes<ItemId, Item> {
  fn add_keys(edit self, id: ItemId, item: Item) {
    if item.is_open() or item.stage is :unconfirmed { @unfinished.add(id.batch) }
    if item.is_open() { @open.add(item.held_until) }
    if item.is_open() and item.clearance != :frozen([]) { @freezable.add(id.batch) }
    if item.stage is :waiting and not item.is_frozen() {
      @sendable.add((item.held_until, id.batch))
    }

    if item.awaits_check() { @unchecked.add(id.batch) }
    if item.stage is :sending { @being_sent.add(id.batch) }

    Letter { document, client, address, file_name, is_public } = item.letter
    @document.add(document)
    if not is_public { @private_document.add(document) }
    if item.stage is not :recalled(_) {
      @delivery.add((document, client, address))
      @file_name.add((file_name, client, address, item.submitted_at))
    }

    if item.stage is not :recalled(_) and item.clearance is not :approved(_) {
      @unreviewed.add((floods.everyone, item.submitted_at))
      @unreviewed.add((client, item.submitted_at))
    }

    if item.is_open() and item.clearance is not :approved(_) {
      if not item.has_finding(:flood) { @floodable.add(floods.everyone) }
      if not item.has_finding(:client_flood) { @floodable.add(client) }
    }
  }
}
