// The Unix socket that callers connect to. A new one takes its place if its file is lost, as it may
// be to a cleaner of temporary files.
import error
import file_details
import net
import sockets
import tasks
import unix
import server/listener
import ./capacity
import ./shutdown

// Holding periods run on until a loss is noticed.
const watch_interval = 500ms

// Tells `accept` which socket `watch` opened last. It only refers to that socket. The listener owns
// the first one, and `watch` owns each replacement.
shared port Doorway = Latest { socket, replace }

type Latest { socket: net.ConnId }

fn Latest.socket(self) -> net.ConnId { @socket }

// Closing the old socket wakes `accept`.
fn Latest.replace(edit self, socket: net.ConnId) {
  Net.close(@socket)
  @socket = socket
}

// Serves as `listener.serve_on` does. If the daemon can't listen at `path` any longer, this cancels
// the sessions and the background work, and fails.
pub fn serve(
  path: Path,
  mode: Int,
  handle: concurrent fn(edit listener.Connection) fails listener.EndReason,
  on_end: concurrent fn(net.Conn, listener.EndReason),
  background: concurrent fn(),
) {
  Opening { socket, file } = listen(path, mode)
  with Doorway = Latest { socket: socket.id() } {
    tasks.cancel_when(
      () => watch(path, mode, file),
      () => listener.serve_on(
        socket,
        capacity.listener_options,
        () => accept(),
        handle,
        on_end,
        background,
      ),
    )
  }
}

type Opening { socket: net.Conn, file: unix.Metadata }

fn listen(path: Path, mode: Int) -> Opening {
  socket = net.listen_at(path)
  if Sockets.set_permissions(socket, mode, none, none) is :failed(cause) {
    fail error.other("can't set the socket's permissions: {cause}")
  }

  file =
    file_details.metadata(path, follow: true) else fail error.other("the socket's file is gone")
  Opening { socket, file }
}

// The listener stops as soon as this returns :closed. So if the socket was only closed to make way
// for a new one, this goes on to wait at that one.
fn accept() -> Net.accept {
  loop {
    socket = Doorway.socket()
    accepted = Net.accept(socket)
    was_replaced = accepted is :closed and Doorway.socket().key() != socket.key()
    if not was_replaced { return accepted }
  }
}

// Listens again whenever the file is lost, and fails if it can't.
fn watch(path: Path, mode: Int, first_file: unix.Metadata) {
  var file = first_file
  var replacement: net.Conn? = none  // A socket only stays open for as long as it has an owner.
  while tasks.sleep(watch_interval) is :woke {
    if shutdown.has_closed_socket() {
      // The listener only closes the socket that it began with.
      if replacement.take() is some(socket) { Net.close(socket) }
    } else if not leads_to(path, file) {
      Log.line("the socket's file is gone, so the daemon will try to listen there again")
      opening = listen(path, mode)
      Doorway.replace(opening.socket.id())
      (file, replacement) = (opening.file, opening.socket)
    }
  }
}

// If the daemon can't look, its callers probably can't connect.
fn leads_to(path: Path, file: unix.Metadata) -> Bool {
  found = file_details.metadata(path, follow: true) catch _ { none }
  found is some(there) and there.kind is :socket and there.is_same_file(file)
}
