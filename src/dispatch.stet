// Passes items to the sending command once they're due, one at a time.
import backoff
import tasks
import server/saved_state
import ./findings { Flag }
import ./hold_clock { Uptime }
import ./item { ItemId, Outcome }
import ./saving { save }
import ./sender { Sender }
import ./shutdown { is_ending }
import ./spool { Spool }
import ./state { database, Parcel, State }

// How long to wait before looking for a due item again, after a round that sent nothing.
const idle_delay = 1s

// How long to wait after `try_to_record` has failed.
const record_retry_delay = 1s

pub data Dispatcher { spool: Spool, sender: Sender }

type Round = idle | progress | trouble

// Runs until the daemon is ending.
pub fn Dispatcher.run(self) {
  // Without a pause, a broken command would soon leave every item unconfirmed.
  var pause = backoff.Backoff.new(max_attempts: Int.max_value(), first_delay: 2s, max_delay: 5m)

  // Once a shutdown has begun, nobody can connect to recall an item, so no more may leave.
  while not is_ending() {
    round = @send_next() catch e {
      Log.line("can't send now: {e}")
      Round.idle  // Nothing was lost, and mail should leave as soon as saves work again.
    }

    match round {
      :idle => _ = tasks.sleep(idle_delay)
      :progress => pause.reset()
      :trouble => _ = pause.wait()
    }
  }
}

fn Dispatcher.send_next(self) -> Round {
  // The command runs once at most, on the item that has just been saved as being sent, and gets
  // that item's own file.
  claim before Sender.send(_, sent, letter, file) {
    last start_sending(sent, _) returned some(saved)
      and saved.letter == letter
      and identical(file, @spool.file(saved.upload, saved.letter.document))
  }

  // That file has just been found intact.
  claim before Sender.send(_, sent, _, _) {
    last Dispatcher.verify_stored_copy(_, sent, _) returned true
  }

  claim Sender.send.calls.size <= 1

  // Only the command's own answer about an item can be saved as certain.
  claim before record(finished, saved) {
    saved is :unknown or (last Sender.send(_, finished, _, _) returned answer and answer == saved)
  }

  // Only this task sends, so these were interrupted by a crash or a shutdown.
  for id in database.state().being_sent() { record(id, :unknown) }

  now = hold_clock.served() else return :idle
  id = database.state().next_due(now) else return :idle

  // A shutdown waits for the item that's being sent, which the command's own timeout limits.
  outcome = tasks.uncanceled(forever, () => {
    if not @verify_stored_copy(id, now) { return none }
    parcel = try start_sending(id, now)
    some(@sender.send(id, parcel.letter, @spool.file(parcel.upload, parcel.letter.document)))
  }) else return :idle

  record(id, outcome)
  match outcome {
    :sent => :progress
    :not_sent => :idle  // Nothing was lost, and the next item's mailbox may be fine.
    :unknown => :trouble
  }
}

// Returns whether the item's stored document is intact. Damage freezes the batch. A disk that's
// failing only puts the item off, since that may pass.
fn Dispatcher.verify_stored_copy(self, id: ItemId, now: Uptime) -> Bool {
  claim if succeeds and result {
    last saved_state.Database<State>.state returned saved
      and last Spool.read(source, upload, document) returned some(_)
      and identical(source, @spool)
      and saved.batches.row(id.batch)?.upload == upload
      and saved.items.row(id)?.letter.document == document
  }

  // An item that can't go is put off or frozen, or it would be chosen again ahead of all the
  // others.
  claim if succeeds and not result {
    saved_state.Database.change returned _
      and (State.put_off(_, id, now) returned _
        or any State.raise(_, flags) returned _ { flags.any(raised => raised.id == id) })
  }

  state = database.state()
  contents = @spool.read(state.upload_of(id.batch), state.item(id).letter.document) catch e {
    Log.line("{id.label()}: can't read its document: {e}")
    save(:urgent, draft => draft.put_off(id, now))
    return false
  }

  if contents is not none { return true }
  Log.line("{id.label()}: frozen, since its document is damaged")
  flag = Flag(id, :damaged_document, "the stored document is missing, or has been changed")
  save(:urgent, draft => draft.raise([flag]))
  false
}

// From the moment that this is saved, a recall is too late.
fn start_sending(id: ItemId, now: Uptime) -> Parcel? {
  claim if succeeds {
    saved_state.Database.change returned _
      and any State.start_sending(_, started) returned saved { started == id and saved == result }
  }

  save(:urgent, state => {
    state.advance_to(now)
    state.start_sending(id)
  })
}

// Keeps trying to save how a run ended, but doesn't hold up a shutdown for that.
fn record(id: ItemId, outcome: Outcome) {
  claim before State.finish_sending(_, finished, saved) { finished == id and saved == outcome }

  // Only the daemon's own end can make it forget how a run ended.
  claim if succeeds {
    saved_state.Database.change returned _ and State.finish_sending returned _
  }

  claim if fails { is_ending returned true }

  served = hold_clock.served()
  loop {
    try_to_record(id, outcome, served) catch e {
      if is_ending() { fail e }
      Log.line("{id.label()}: can't save how its run ended, so nothing else is sent: {e}")
      _ = tasks.sleep(record_retry_delay)
      continue
    }

    break
  }

  match outcome {
    :sent => Log.line("{id.label()}: sent")
    :not_sent => Log.line("{id.label()}: not sent this time")
    :unknown => Log.line("{id.label()}: may have been sent, and won't be tried again")
  }
}

// A shutdown does wait for these few tries, which pause for under a second in all. With only one, a
// passing fault at that moment would leave the item unconfirmed, though its ending was known.
fn try_to_record(id: ItemId, outcome: Outcome, served: Uptime?) {
  tasks.uncanceled(forever, () => backoff.retry_any_failure(() => save(:urgent, state => {
    if served is some(now) { state.advance_to(now) }  // The wait for another run starts here.
    state.finish_sending(id, outcome)
  })))
}
