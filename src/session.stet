// Serves one connection. A request that changes something gets its reply once that's on disk.
import error
import json
import net
import sockets
import server/listener
import server/rules
import ./access { Roles, UserId }
import ./protocol { Message, Refusal, refusal, Reply, Request }
import ./state { database, State }

// A connection carries one request.
pub fn serve(edit connection: listener.Connection, roles: Roles) {
  reply = respond(edit connection, roles) catch e {
    match e {
      listener.EndReason(reason) => fail reason
      Refusal { message } => Reply.refused(Message { message })
      error.Error(failure) => reply_to_failure(failure)
    }
  }

  connection.send("{json.encode(reply)}\n")
}

pub fn say_goodbye(socket: net.Conn, reason: listener.EndReason) {
  if reason is not :too_long { return }
  reply = Reply.refused(Message { message: "the request is too large" })
  socket.add("{json.encode(reply)}\n") catch _ {}  // The caller may have gone.
}

fn reply_to_failure(failure: error.Error) -> Reply {
  Log.line("can't save a change: {failure}")
  if failure.had_no_effect() {
    :refused(Message { message: "the daemon can't save now, so nothing has changed" })
  } else {
    :uncertain(Message { message: "the daemon doesn't know whether the change was saved" })
  }
}

fn respond(edit connection: listener.Connection, roles: Roles) -> Reply {
  // A stranger is turned away before the daemon reads anything.
  user = user_at(connection) else fail refusal("the daemon can't tell who you are")
  if not roles.knows(user) { fail refusal("user {user} has no role here") }

  connection.mark_idle()
  line = connection.read_line(protocol.max_request_bytes)
  request = json.decode_strict<Request>(line) catch e { fail refusal("bad request: {e}") }
  if not roles.allow(user, request) { fail refusal("user {user} isn't allowed to do that") }

  match request {
    :addresses(addresses) => {
      count = change(state => {
        state.book.replace_approved(addresses.approved)
        state.book.size()
      })

      :done(Message { message: "{count.with_noun("address", "addresses")} approved" })
    }
  }
}

fn user_at(connection: listener.Connection) -> UserId? {
  :known(peer) = Sockets.peer_credentials(connection.socket) else return none
  UserId.of(peer.user)
}

fn change<T: Copy + Owned>(apply: pure fn(edit State) -> T fails Refusal uses nothing) -> T {
  database.change(rules.no_caller(), (state, _) => apply(edit state))
}
