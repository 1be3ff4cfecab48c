// What's said on the socket: a request is one line of JSON, and so is its reply.
import csv
import json { Json }
import ./accounts { Holding }
import ./address_book { Recipient }
import ./findings { Finding }
import ./item { ItemId }
import ./names { Address, FileName, Name }

pub const max_request_bytes = 64 << 20

// A batch is screened in one change, which recalls have to wait for.
pub const max_batch_items = 20_000

pub const max_document_bytes = 64 << 20

pub const max_delay_seconds = 720 * 60 * 60

pub type Request =
  | addresses(Addresses)
  | accounts(Accounts)
  | submit(Submit)
  | overview
  | list(Selection)
  | recall(Selection)
  | postpone(Postpone)
  | review(Selection)
  | approve(Approve)
  | document(OneItem)
  | settle(OneItem)

pub Request is Json { tag = :member("request") }

pub data Addresses { approved: List<Recipient> }

pub data Accounts { accounts: List<Holding> }
  where not accounts.is_empty(), "a list must have at least one account"

// Some items of a batch, or all of them if `items` is empty.
pub data Selection { batch: Name, items: List<Int> = [] }

pub spec fn Selection.names(self, id: ItemId) -> Bool {
  id.batch == @batch and (@items.is_empty() or @items.has(id.number))
}

pub data Postpone { batch: Name, seconds: Int, items: List<Int> = [] }
  where 1 <= seconds <= max_delay_seconds, "a postponement must be from a second to 720 hours"

pub fn Postpone.selection(self) -> Selection { Selection { batch: @batch, items: @items } }

pub data OneItem { batch: Name, item: Int }

pub fn OneItem.id(self) -> ItemId { ItemId { batch: @batch, number: @item } }

// If `items` is empty, this approves all that the review showed.
pub data Approve { batch: Name, code: Text, items: List<Int> = [] }

// The documents follow the request. Each is a line with its size in bytes, and then those bytes.
// Any that are left after the last one are ignored.
pub data Submit { batch: Name, items: List<Entry> }
  where 1 <= items.size <= max_batch_items, "a batch must have from 1 to 20,000 items"

// An entry is also a row of a manifest.
pub data Entry { client: Name, address: Address, document: FileName, public: Bool? = none }
pub Entry is csv.Csv

// Returns the documents in the order in which they're sent. One that several items name goes once.
pub fn Submit.documents(self) -> List<FileName> { Set.of(@items.map(item => item.document)).keys() }

// After `refused` nothing has changed. After `uncertain` the request may have taken effect.
pub type Reply =
  | done(Message)
  | accepted(Summary)
  | overview(Overview)
  | listing(Listing)
  | recalled(Recalled)
  | postponed(Postponed)
  | document(Document)
  | refused(Message)
  | uncertain(Message)

pub Reply is Json { tag = :member("reply") }

pub data Message { message: Text }

// The daemon had no room for the request, which can be repeated.
pub const busy = Reply.refused(Message { message: "the daemon is busy, so try again" })

pub data Document { contents: List<u8> }

pub data Overview { batches: List<Summary> }

// `counts` has the number of items of each status. While any is frozen, `concerns` has the number
// of findings of each kind.
pub data Summary { batch: Name, counts: Map<Text, Int>, concerns: Map<Text, Int> }

// The items in `recalled` will never be sent. The others have reached the sending command.
pub data Recalled { batch: Name, recalled: List<Int>, too_late: List<Int> }

// The items in `too_late` have reached the sending command. A recalled item is in neither list.
pub data Postponed { batch: Name, postponed: List<Int>, too_late: List<Int> }

// A review that shows frozen items has a code, which approving them takes.
pub data Listing { summary: Summary, items: List<ItemView>, code: Text? = none }

pub data ItemView {
  number: Int,
  status: Status,
  seconds_left: Int,  // of the holding period
  client: Name,
  address: Address,
  document: FileName,
  public: Bool,
  findings: List<Finding>,
  approved_by: Int?,
  recalled_by: Int?,
}

pub type Status = checking | cooling | frozen | sending | sent | unconfirmed | settled | recalled

pub data Refusal { message: Text }

pub fn refusal(message: Str) -> Refusal { Refusal { message } }
