// Plays generated histories against the State. A witness keeps its own notes of what was asked for
// and answered, and judges each item by them as it leaves.
import server/saved_state
import ./fixtures { letter, recipient, state_with }
import ./item { ItemId, Letter, Outcome, Sighting }
import ./protocol { Refusal, Selection }
import ./state { State }

type Client = ann | bo | cy
type Pick = Int where 0 <= it < 12
type Seconds = Int where 0 <= it <= 90

// A row usually has its client's own address.
data Row { client: Client, mailbox: Client?, document: Pick, is_public: Bool }
type Rows = List<Row> where 1 <= it.size <= 3

type Step =
  | submit(Rows)
  | recall(Pick)
  | postpone(Pick, Seconds)
  | review(Pick, is_whole_batch: Bool)
  | approve(Pick)
  | withdraw_address(Client)
  | pass(Seconds)
  | start_sending(Pick)
  | finish_sending(Outcome)

data Note {
  id: ItemId,
  letter: Letter,
  submitted: Int,
  is_recalled: Bool = false,
  postponed_until: List<Int> = [],
  may_have_left: Bool = false,
  // How many items there had been when it was last approved, counted at the time of the review.
  approved_knowing: Int? = none,
}

data Review { selection: Selection, sighting: Sighting, shown: List<ItemId>, knowing: Int }

type Witness {
  state: State,
  notes: List<Note> = [],
  reviews: List<Review> = [],
  withdrawn: List<Client> = [],
  with_sender: Int? = none,
  now: Int = 0,
}

fn Witness.take_step(edit self, step: Step) {
  match step {
    :submit(rows) => @submit(rows)
    :recall(pick) => @recall(@index(pick) else return)
    :postpone(pick, seconds) => @postpone(@index(pick) else return, @now + seconds * 1000)
    :review(pick, is_whole_batch) => @review(@index(pick) else return, is_whole_batch)
    :approve(pick) => if not @reviews.is_empty() { @approve(@reviews[pick % @reviews.size]) }
    :withdraw_address(client) => {
      @withdrawn.push(client)
      left = Client.all.filter(other => not @withdrawn.has(other))
      @state.approve_addresses(left.map(other => recipient(other.name, other.name)))
    }
    :pass(seconds) => {
      @now += seconds * 1000
      @state.advance_to(@now)
    }
    :start_sending(pick) => @start_sending(@index(pick) else return)
    :finish_sending(outcome) => {
      index = @with_sender.take() else return
      @state.finish_sending(@notes[index].id, outcome)
      @notes[index].may_have_left = outcome is not :not_sent
    }
  }
}

fn Witness.index(self, pick: Pick) -> Int? {
  if @notes.is_empty() { none } else { pick % @notes.size }
}

fn Witness.submit(edit self, rows: Rows) {
  batch = "b{@notes.size}"
  lines = rows.map(row => {
    suffix = if row.is_public { " public" } else { "" }
    "{row.client.name} {(row.mailbox else row.client).name} d{row.document}{suffix}"
  })

  fixtures.submit(edit @state, batch, lines.map(line => line[..]))
  for index, line in lines {
    @notes.push(Note {
      id: ItemId { batch, number: index + 1 },
      letter: letter(line),
      submitted: @now,
    })
  }
}

fn Witness.recall(edit self, index: Int) {
  edit note = @notes[index]
  is_acknowledged = @state.recall(
    Selection { batch: note.id.batch, items: [note.id.number] },
    1,
  ).recalled == [note.id.number]
  expect is_acknowledged == not note.may_have_left
  if is_acknowledged { note.is_recalled = true }
}

fn Witness.postpone(edit self, index: Int, until: Int) {
  edit note = @notes[index]
  _ = @state.postpone(Selection { batch: note.id.batch, items: [note.id.number] }, until)
  note.postponed_until.push(until)
}

fn Witness.review(edit self, index: Int, is_whole_batch: Bool) {
  id = @notes[index].id
  shown = @state.select(Selection {
    batch: id.batch,
    items: if is_whole_batch { [] } else { [id.number] },
  })

  sighting = Sighting { reviewer: 7 + index % 2, code: "code {@reviews.size}" }
  @state.show(shown, sighting)
  @reviews.push(Review {
    selection: Selection { batch: id.batch },
    sighting,
    shown,
    knowing: @notes.size,
  })
}

fn Witness.approve(edit self, review: Review) {
  _ = @state.approve(review.selection, review.sighting) catch Refusal { .. } { return }
  for edit note in @notes {
    if review.shown.has(note.id) {
      note.approved_knowing = max(note.approved_knowing else 0, review.knowing)
    }
  }
}

fn Witness.start_sending(edit self, index: Int) {
  note = copy @notes[index]
  if @with_sender is not none { return }
  parcel = @state.start_sending(note.id) else return
  expect parcel.letter == note.letter and not note.is_recalled and not note.may_have_left
  expect @now >= note.submitted + fixtures.hold.ms()
  expect note.postponed_until.all(until => @now >= until)

  for position, other in @notes {
    is_twin = other.letter.document == note.letter.document
      and other.letter.client != note.letter.client
      and not (other.letter.is_public and note.letter.is_public)
    is_misaddressed = other.letter.address != "{other.letter.client}@x.ch"
    if is_twin or (other.id.batch == note.id.batch and is_misaddressed) {
      expect note.approved_knowing is some(count) and count > position
    }
  }

  if @withdrawn.any(client => client.name == note.letter.client) {
    expect note.approved_knowing is not none
  }

  @notes[index].may_have_left = true
  @with_sender = index
}

fn Witness.play(edit self, step: Step) {
  before = copy @state
  @take_step(step)
  var tx = saved_state.fake_tx("", Moment.epoch())
  saved_state.run_rules(before, @state, edit tx)
  expect tx.broken_rule is none
}

test "no history lets an item leave that shouldn't" (steps: List<Step>) {
  var witness = Witness { state: state_with(["ann", "bo", "cy"]) }
  for step in steps { witness.play(step) }

  // Whatever could leave now gets its chance.
  witness.play(:finish_sending(:not_sent))
  witness.play(:pass(90))
  for index in 0..witness.notes.size {
    witness.start_sending(index)
    witness.play(:finish_sending(:sent))
  }
}
