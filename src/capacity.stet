// Keeps connections free for recalls, however many callers stall.
import server/listener
import server/slots

pub const listener_options = listener.Options {
  shutdown_timeout: 10s,
  first_byte_timeout_when_full: patience_when_crowded,
}

// How long a caller may stall in its request, or in reading its reply, when there's no room for it.
pub const patience_when_crowded = 2s

// Each upload syncs a new folder, so thousands at once would keep a recall waiting for the disk.
const max_transfers = 256

// Runs an upload or a reply at its caller's pace. Returns none, without running it, if such
// transfers already have their share of the connections.
pub fn try_transfer<R, E>(transfer: fn() -> R fails E) -> R? {
  share = min(listener_options.effective_max_connections().ceil_div(2), max_transfers)
  slots.try_run(slots.Limit { name: "transfers", max_per_key: share }, "", transfer)
}
