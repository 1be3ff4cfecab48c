// Helpers for the tests that work on a State directly.
import ./address_book { Recipient }
import ./item { Letter, Sighting }
import ./protocol { Selection }
import ./state { Batch, Policy, State }

pub const hold = 1m

// Each client's approved address is its name at x.ch.
pub fn state_with(clients: [Str]) -> State {
  var state = State.new()
  state.approve_addresses(clients.map(client => recipient(client, client)))
  state
}

pub fn recipient(client: Str, mailbox: Str) -> Recipient {
  Recipient { client, address: "{mailbox}@x.ch" }
}

// A row such as "ann bo q4" addresses the document q4 to the client ann at bo@x.ch. It may end in
// "public".
pub fn letter(row: Str) -> Letter {
  [client, mailbox, document, ..] = row.words().list() else panic("a row has three words")
  is_public = row.ends_with("public")
  Letter { client, address: "{mailbox}@x.ch", file_name: document, document, is_public }
}

pub fn submit(edit state: State, batch: Str, rows: [Str], day: Int = 0) {
  details = Batch { submitter: 1, submitted_at: Moment.epoch() + 24h * day, upload: batch }
  state.submit(
    batch,
    details,
    rows.map(row => letter(row)),
    Policy { hold, flood_floor: 8 },
    state.uptime,
  )
}

// Returns a line for each finding in the batch, such as "2: …".
pub fn reasons(state: State, batch: Str) -> List<Text> {
  state.items_in(batch)
    .flat_map(((id, item)) => item.findings.map(finding => "{id.number}: {finding.detail}"))
}

// Lets the holding periods pass and sends all that's due. Returns the items, such as "a/1 a/2".
pub fn send_all(edit state: State) -> Text {
  state.advance_to(state.uptime + hold.ms())
  var sent = List<Text>()
  while state.next_due(state.uptime) is some(id) {
    expect state.start_sending(id) is not none
    state.finish_sending(id, :sent)
    sent.push(id.label())
  }

  sent.join(" ")
}

pub fn approve_all(edit state: State, batch: Str) {
  (selection, sighting) = (Selection { batch }, Sighting { reviewer: 7, code: "code" })
  state.show(state.select(selection), sighting)
  _ = state.approve(selection, sighting)
}

pub fn recall_all(edit state: State, batch: Str) { _ = state.recall(Selection { batch }, 1) }
