// One document on its way to one recipient.
import server/store
import ./hold_clock { Uptime }
import ./names { Address, FileName, Name }

// The SHA-256 of a document, in hex.
pub type Digest = Text

// Items are numbered from 1, in the order in which their batch lists them.
pub data ItemId { batch: Name, number: Int }
pub ItemId is Ordered

pub fn ItemId.label(self) -> Text { "{@batch}/{@number}" }

// What a script asked to have sent.
pub data Letter {
  client: Name,
  address: Address,
  file_name: FileName,
  document: Digest,
  is_public: Bool,
}

pub type Stage = waiting

pub type Item {
  pub readonly letter: Letter,
  pub readonly held_until: Uptime,
  pub readonly stage: Stage = :waiting,
}

pub Item is store.Row

pub fn Item.new(take letter: Letter, held_until: Uptime) -> Item { Item { letter, held_until } }
