// Serves one connection: finds out who is calling, reads the request and sends the reply.
import error
import io
import json
import net
import sockets
import server/listener
import ./access { Roles, UserId }
import ./capacity
import ./hold_clock { HoldClock }
import ./protocol { Message, Refusal, refusal, Reply, Request }
import ./requests { Desk }

// A connection carries one request.
pub fn serve(edit connection: listener.Connection, roles: Roles, desk: Desk) {
  reply = respond(edit connection, roles, desk) catch e {
    match e {
      listener.EndReason(:full) => {
        say_goodbye(connection.socket, :full)
        fail listener.EndReason.aborted  // Any other ending waits for the caller to hang up.
      }
      listener.EndReason(reason) => fail reason
      Refusal { message } => Reply.refused(Message { message })
      error.Error(failure) => reply_to_failure(failure)
      io.Error(failure) => {
        Log.line("can't use the spool: {failure}")
        HoldClock.doubt_saves()  // The records may be on the same disk.
        Reply.refused(Message { message: "the daemon can't use its folder of documents" })
      }
    }
  }

  line = "{json.encode(reply)}\n"
  if capacity.try_transfer(() => connection.send(line)) is none {
    connection.write_timeout = capacity.patience_when_crowded
    connection.send(line)
  }
}

pub fn say_goodbye(socket: net.Conn, reason: listener.EndReason) {
  reply = match reason {
    :too_long => Reply.refused(Message { message: "the request is too large" })
    :full => protocol.busy
    else => return
  }

  socket.add("{json.encode(reply)}\n") catch _ {}  // The caller may have gone.
}

fn reply_to_failure(failure: error.Error) -> Reply {
  Log.line("can't save a change: {failure}")
  if failure.had_no_effect() {
    :refused(Message { message: "the daemon can't save now, so nothing has changed" })
  } else {
    :uncertain(Message { message: "the daemon doesn't know whether the change was saved" })
  }
}

fn respond(edit connection: listener.Connection, roles: Roles, desk: Desk) -> Reply {
  // A request is carried out for the user that the kernel named, who has to have the role for it.
  claim before Desk.carry_out(_, _, caller, asked) {
    last Sockets.peer_credentials(_) returned :known(peer)
      and peer.user == caller
      and has_role_for(roles, caller, asked)
  }

  // A stranger is turned away before the daemon reads anything.
  user = user_at(connection) else fail refusal("the daemon can't tell who you are")
  if not roles.knows(user) { fail refusal("user {user} has no role here") }

  connection.mark_idle()
  line = connection.read_line(protocol.max_request_bytes)
  request = json.decode_strict<Request>(line) catch e { fail refusal("bad request: {e}") }
  if not roles.allow(user, request) { fail refusal("user {user} isn't allowed to do that") }

  if request is not :submit(_) { return desk.carry_out(edit connection, user, request) }
  capacity.try_transfer(() => desk.carry_out(edit connection, user, request))
    else fail listener.EndReason.full
}

spec fn has_role_for(roles: Roles, user: UserId, request: Request) -> Bool {
  (roles.reviewers.has(user) and request is not :submit(_))
    or (roles.submitters.has(user)
      and request is :submit(_) | :overview | :list(_) | :recall(_) | :postpone(_))
}

fn user_at(connection: listener.Connection) -> UserId? {
  :known(peer) = Sockets.peer_credentials(connection.socket) else return none
  UserId.of(peer.user)
}
