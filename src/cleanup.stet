// Removes what a finished batch no longer needs: its documents, and the accounts that they showed.
import tasks
import server/saved_state
import ./saving { save }
import ./spool { Spool }
import ./state { database, State }

const interval = 1m

// Runs until the task is canceled.
pub fn run(spool: Spool) {
  var next_round = Clock.monotonic() + interval
  while tasks.sleep(max(next_round - Clock.monotonic(), 0s)) is :woke {
    discard_documents(spool)

    // The interval begins here, so that the saves below don't keep documents on the disk longer.
    next_round = Clock.monotonic() + interval
    forget_reports()
  }
}

// An upload that has no batch may still be arriving, so it's left alone.
fn discard_documents(spool: Spool) {
  claim before Spool.discard(_, discarded) {
    last saved_state.Database<State>.state returned saved and saved.has_no_use_for(discarded)
  }

  uploads = spool.uploads() catch e {
    Log.line("can't list the documents: {e}")
    return
  }

  for upload in uploads {
    state = database.state()
    if state.batch_with(upload) is some(batch) and state.is_finished(batch) {
      spool.discard(upload)
    }
  }
}

// A finished batch is never checked again.
fn forget_reports() {
  for batch in database.state().reported.batches() {
    if not database.state().is_finished(batch) { continue }
    save(:routine, state => state.forget_reported(batch)) catch e {
      Log.line("{batch}: can't forget the accounts that it showed: {e}")
    }
  }
}
