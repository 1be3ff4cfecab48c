// Serves one connection. A request that changes something gets its reply once that's on disk.
import error
import json
import net
import server/listener
import server/rules
import ./protocol { Message, Refusal, refusal, Reply, Request }
import ./state { database, State }

// A connection carries one request.
pub fn serve(edit connection: listener.Connection) {
  connection.mark_idle()
  line = connection.read_line(protocol.max_request_bytes)
  reply = respond(line) catch e {
    match e {
      Refusal { message } => Reply.refused(Message { message })
      error.Error(failure) => reply_to_failure(failure)
    }
  }

  connection.send("{json.encode(reply)}\n")
}

pub fn say_goodbye(socket: net.Conn, reason: listener.EndReason) {
  if reason is not :too_long { return }
  reply = Reply.refused(Message { message: "the request is too large" })
  socket.add("{json.encode(reply)}\n") catch _ {}  // The caller may have gone.
}

fn reply_to_failure(failure: error.Error) -> Reply {
  Log.line("can't save a change: {failure}")
  if failure.had_no_effect() {
    :refused(Message { message: "the daemon can't save now, so nothing has changed" })
  } else {
    :uncertain(Message { message: "the daemon doesn't know whether the change was saved" })
  }
}

fn respond(line: [u8]) -> Reply {
  request = json.decode_strict<Request>(line) catch e { fail refusal("bad request: {e}") }
  match request {
    :addresses(addresses) => {
      count = change(state => {
        state.book.replace_approved(addresses.approved)
        state.book.size()
      })

      :done(Message { message: "{count.with_noun("address", "addresses")} approved" })
    }
  }
}

fn change<T: Copy + Owned>(apply: pure fn(edit State) -> T fails Refusal uses nothing) -> T {
  database.change(rules.no_caller(), (state, _) => apply(edit state))
}
