// All that this program assumes about the store's files. The store can't be asked whether a folder
// has records without opening it, which makes new ones if it hasn't. So this looks for itself.
//
// The layout is private to the store, and these facts come from looking at the folder of a new one.
// A test in scenes/missing_records.tests fails if a later version of Stet changes them.
import io

// The store writes its journal to these two files by turns.
pub const file_names: List<Text> = ["state.0", "state.1"]

// Each begins with a header, and the one that isn't in use has nothing more. The store may take a
// journal that ends within its header for one that it had only begun to make, and start afresh.
pub const header_bytes = 64

// If this is true, the store either reads the journal or refuses it as damaged.
pub fn exists(store: Path) -> Bool {
  file_names.any(name => io.stat("{store}/{name}") is some(file) and file.size > header_bytes)
}
