// The reasons for which a batch is frozen.
import ./item { ItemId }

pub type Concern =
  | unapproved_address
  | changed_address
  | shifted_list
  | shared_document
  | duplicate
  | flood
  | client_flood
  | damaged_document
  | unchecked_document
  | foreign_account
  | missing_account

// `detail` is a sentence for the reviewer.
pub data Finding { concern: Concern, detail: Text }

pub data Flag { id: ItemId, finding: Finding }

pub fn Flag.new(id: ItemId, concern: Concern, detail: Str) -> Flag {
  Flag { id, finding: Finding { concern, detail } }
}
