// The three ways to ask whether the daemon is stopping. It stops at SIGTERM, or when it gives up on
// its socket, which cancels all of its tasks.
import tasks
import server/listener

// Whether SIGTERM has come. This is for the holding clock, and has the same answer in every task.
// Giving up on the socket needn't count, since that ends the winding, and the clock then runs down.
pub fn has_begun() -> Bool { listener.is_stopping() }

// Whether the listener has closed its socket, which it does in answer to SIGTERM. This is for the
// doorway, which mustn't close a socket of its own until then.
pub fn has_closed_socket() -> Bool { listener.is_draining() }

// Whether the daemon is stopping for either reason. Background work asks this before it starts
// anything new. A request mustn't, since its task may be canceled while the daemon goes on.
pub fn is_ending() -> Bool { has_begun() or tasks.is_canceled() }
