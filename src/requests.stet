// Carries out requests. One that changes something gets its reply once that's on disk.
import codec
import error
import system
import server/listener
import server/saved_state
import ./access { UserId }
import ./accounts { Holding }
import ./display
import ./edits
import ./hold_clock { HoldClock, reads_afresh, Uptime }
import ./item { Digest, ItemId, Letter, Sighting }
import ./names { Name }
import ./protocol {
  Addresses, Approve, Listing, Message, Postpone, refusal, Reply, Request, Selection, Submit,
  Summary,
}
import ./saving { save, save_wait }
import ./spool { Spool, UploadId }
import ./state { Batch, database, Policy, State }
import ./views

const max_size_digits = 20

pub data Desk { spool: Spool, policy: Policy }

pub fn Desk.carry_out(
  self,
  edit connection: listener.Connection,
  user: UserId,
  request: Request,
) -> Reply {
  // Callers review and approve in their own names, and only what they asked to.
  claim before show_items(_, selected, sighting, _) {
    request == :review(selected) and sighting.reviewer == user
  }

  claim before State.approve(_, selected, sighting) {
    request
        == :approve(Approve { batch: selected.batch, code: sighting.code, items: selected.items })
      and sighting.reviewer == user
  }

  // The caller gets the very reply that the claims on these three are about.
  claim if succeeds and request is :recall(asked) { recall(_, asked) returned result }
  claim if succeeds and request is :postpone(asked) { Desk.postpone(_, _, asked) returned result }
  claim if succeeds and request is :review(asked) { Desk.review(_, _, asked) returned result }

  // What only a reviewer may do can't happen as part of another request.
  claim before State.approve_addresses(_, listed) {
    request is :addresses(asked) and asked.approved == listed
  }

  claim before State.list_accounts(_, listed) {
    request is :accounts(asked) and asked.accounts == listed
  }

  claim before State.settle(_, _, _) { request is :settle(_) }
  claim before Spool.read(_, _, _) { request is :document(_) }
  claim never uses files except [
    Spool.begin_upload,
    Spool.add,
    Spool.finish_upload,
    Spool.discard,
    Spool.read,
    saved_state.Store,
  ]

  match request {
    :addresses(addresses) => approve_addresses(user, addresses)
    :accounts(list) => list_accounts(user, list.accounts)
    :submit(submit) => @submit(edit connection, user, submit)
    :overview => :overview(views.overview(database.state()))
    :list(selection) => @list(selection)
    :recall(selection) => recall(user, selection)
    :postpone(postponement) => @postpone(user, postponement)
    :review(selection) => @review(user, selection)
    :approve(approval) => approve(user, approval)
    :document(wanted) => @document(wanted.id())
    :settle(wanted) => settle(user, wanted.id())
  }
}

fn approve_addresses(user: UserId, addresses: Addresses) -> Reply {
  count = save(:routine, state => {
    state.approve_addresses(addresses.approved)
    state.book.size()
  })

  Log.line("user {user} replaced the approved addresses with a list of {count}")
  :done(Message { message: "{count.with_noun("address", "addresses")} approved" })
}

fn list_accounts(user: UserId, holdings: [Holding]) -> Reply {
  count = Set.of(holdings.map(holding => holding.account)).size
  save(:routine, state => state.list_accounts(holdings))
  Log.line("user {user} replaced the accounts with a list of {count}")
  :done(Message { message: "{count.with_noun("account", "accounts")} listed" })
}

fn Desk.submit(self, edit connection: listener.Connection, user: UserId, submit: Submit) -> Reply {
  // What's stored is what was received, under the name and in the folder that it came with.
  claim before Desk.add_batch(_, _, name, folder, _, letters) {
    name == submit.batch and Desk.receive_letters(_, _, submit, folder) returned letters
  }

  served = served_on_arrival()
  upload = @spool.begin_upload()
  summary = @add_batch(
    user,
    submit.batch,
    upload,
    served,
    @receive_letters(edit connection, submit, upload),
  ) catch e {
    may_be_saved = e is error.Error(failure) and not failure.had_no_effect()
    if not may_be_saved { @spool.discard(upload) }
    fail e
  }

  // A repeated submission goes on using the first one's documents.
  if database.state().upload_of(submit.batch) != upload { @spool.discard(upload) }

  Log.line("user {user} submitted {system.unquoted_line(display.summary(summary))}")
  :accepted(summary)
}

fn Desk.add_batch(
  self,
  user: UserId,
  name: Name,
  upload: UploadId,
  served: Uptime,
  letters: [Letter],
) -> Summary {
  // The holding period is the operator's, and starts from a new reading of the clock.
  claim before State.submit(_, named, record, rows, policy, start) {
    (named, record.upload, policy) == (name, upload, @policy)
      and rows == letters
      and reads_afresh(start)
  }

  batch = Batch { submitter: user, submitted_at: Clock.now(), upload }
  save_wait(:routine, served, (state, start) => {
    state.submit(name, batch, letters, @policy, start)
    views.summary(state, name)
  })
}

fn Desk.receive_letters(
  self,
  edit connection: listener.Connection,
  submit: Submit,
  upload: UploadId,
) -> List<Letter> {
  // Each row keeps its own recipient and file name, and is private unless it says otherwise.
  claim if succeeds {
    result.size == submit.items.size and every i, row in submit.items {
      result[i].client == row.client
        and result[i].address == names.canonical(row.address)
        and result[i].file_name == row.document
        and result[i].is_public == (row.public is some(true))
    }
  }

  var digests = Map<Text, Digest>()
  for file_name in submit.documents() {
    size = connection.read_line(max_size_digits).to_int() else fail refusal("expected a size")
    if not 1 <= size <= protocol.max_document_bytes {
      fail refusal("{file_name} must have from 1 byte to 64 MiB")
    }

    digests[file_name] = @spool.add(upload, connection.read_exact(size))
  }

  @spool.finish_upload(upload)
  submit.items.map(item => Letter {
    client: item.client,
    address: names.canonical(item.address),
    file_name: item.document,
    document: digests[item.document],
    is_public: item.public == true,
  })
}

fn Desk.list(self, selection: Selection) -> Reply {
  state = database.state()
  :listing(views.listing(state, selection.batch, state.select(selection), HoldClock.now()))
}

fn recall(user: UserId, selection: Selection) -> Reply {
  // The acknowledgment is the answer of a change that has been saved.
  claim if succeeds {
    result is :recalled(answer)
      and saved_state.Database.change returned _
      and any State.recall(_, asked, _) returned saved { asked == selection and saved == answer }
  }

  outcome = save(:urgent, state => state.recall(selection, user))
  Log.line("{outcome.batch}: user {user} recalled {outcome.recalled.size} of its items")
  :recalled(outcome)
}

fn Desk.postpone(self, user: UserId, request: Postpone) -> Reply {
  // It covers what was asked for, and runs from a new reading of the clock.
  claim before State.postpone(_, selected, until) {
    selected == Selection { batch: request.batch, items: request.items }
      and reads_afresh(until - request.seconds * 1000)
  }

  // The acknowledgment is the answer of a change that has been saved.
  claim if succeeds {
    result is :postponed(answer)
      and saved_state.Database.change returned _
      and State.postpone returned answer
  }

  outcome = save_wait(:urgent, served_on_arrival(), (state, start) => {
    state.postpone(request.selection(), start + request.seconds * 1000)
  })

  count = outcome.postponed.size
  Log.line("{outcome.batch}: user {user} postponed {count} of its items for {request.seconds}s")
  :postponed(outcome)
}

// The listing is made in the change that records it, so it's exactly what the code will cover.
fn Desk.review(self, user: UserId, selection: Selection) -> Reply {
  claim if succeeds {
    result is :listing(shown) and any show_items(_, asked, recorded, _) returned made {
      asked == selection
        and shown.items == made.items
        and (shown.code is none or shown.code == recorded.code)
    }
  }

  sighting = Sighting { reviewer: user, code: codec.hex(Random.bytes(6)) }
  now = HoldClock.now()
  var listing = save(:routine, state => show_items(edit state, selection, sighting, now))
  if listing.items.any(item => item.status is :frozen) { listing.code = sighting.code }
  :listing(listing)
}

fn show_items(edit state: State, selection: Selection, sighting: Sighting, now: Uptime) -> Listing {
  // Nothing is recorded as seen unless it's listed as frozen, with its recipient and its reasons.
  claim if succeeds {
    every id: ItemId, recorded: Sighting {
      if edits.has_sighting(state.items.row(id), recorded)
          and not edits.has_sighting((old state.items).row(id), recorded) {
        recorded == sighting
          and id.batch == selection.batch
          and state.items.row(id) is some(item)
          and result.items.any(shown => views.shows(shown, id, item) and shown.status is :frozen)
      }
    }
  }

  ids = state.select(selection)
  state.show(ids, sighting)
  views.listing(state, selection.batch, ids, now)
}

fn approve(user: UserId, approval: Approve) -> Reply {
  Approve { batch, code, items } = approval
  sighting = Sighting { reviewer: user, code }
  count = save(:routine, state => state.approve(Selection { batch, items }, sighting))
  Log.line("{batch}: user {user} approved {count} of its items")
  :done(Message { message: "{count.with_noun("item", "items")} approved" })
}

fn Desk.document(self, id: ItemId) -> Reply {
  // The reviewer gets the document that the item would be sent with.
  claim if succeeds {
    last saved_state.Database<State>.state returned saved
      and result is :document(shown)
      and saved.items.row(id)?.letter.document == spool.digest_of(shown.contents)
  }

  state = database.state()
  item = state.requested_item(id)
  contents = @spool.read(state.upload_of(id.batch), item.letter.document)
    else fail refusal("the daemon no longer has that document")
  :document(protocol.Document { contents })
}

fn settle(user: UserId, id: ItemId) -> Reply {
  save(:routine, state => state.settle(id, user))
  Log.line("{id.label()}: settled by user {user}")
  :done(Message { message: "{id.label()} settled" })
}

// Returns the clock's reading for `save_wait`. A request that would start a wait is refused once a
// shutdown has begun, but an upload that's under way by then may finish.
fn served_on_arrival() -> Uptime {
  hold_clock.served() else fail refusal("the daemon is shutting down")
}
