// Plays generated histories against both the State and the plain model, which have to agree on
// every item after every step. So a batch that's stuck, or frozen for no reason, fails too.
import random
import server/saved_state
import ./accounts { Holding }
import ./address_book { Recipient }
import ./checks { Check, Reading }
import ./finder { Finder }
import ./findings { Concern }
import ./fixtures
import ./item { Letter, Outcome, Sighting }
import ./model { Model }
import ./protocol { Refusal, Selection }
import ./state { Batch, Policy, State }
import ./views

type Client = ann | bo | cy
type Pick = Int where 0 <= it < 1000
type Seconds = Int where 0 <= it <= 90
type Delay = Int where 1 <= it <= 240  // in seconds
type Hours = Int where -48 <= it <= 24 * 401
type Reviewer = Int where 7 <= it <= 8

// A row without a mailbox has its client's own, and one without a document has a new one. Without
// a file name, it's named after its document.
data Row {
  client: Client,
  mailbox: Client?,
  document: Pick?,
  is_public: Bool,
  file_name: Pick? = none,
}

type Rows = List<Row> where 1 <= it.size <= 6

// A Pick counts back from the latest item, or for an approval, from the latest review.
type Step =
  | submit(Rows)
  | recall(Pick, is_whole_batch: Bool)
  | postpone(Pick, is_whole_batch: Bool, Delay)
  | review(Pick, is_whole_batch: Bool, Reviewer)
  | approve(Pick, Reviewer)
  | settle(Pick)
  | toggle_address(Client, mailbox: Client)
  | toggle_account(Client, usual_holder: Client)
  | check(Pick, is_readable: Bool)
  | pass(Seconds)
  | move_date(Hours)
  | start_sending
  | finish_sending(Outcome)
  | send_all

type Trial {
  state: State = State.new(),
  model: Model = Model {},
  reviewed_batches: List<Text> = [],  // A review's code is its position here.
}

// Returns the model as it is once everything that can leave has left.
fn play(steps: [Step]) -> Model {
  var trial = Trial {}
  for client in Client.all { trial.play(:toggle_address(client, client)) }
  for step in steps { trial.play(step) }

  trial.play(:finish_sending(:not_sent))
  while trial.model.entries.any(entry => entry.seconds_left > 0) { trial.play(:pass(90)) }
  trial.play(:send_all)
  expect trial.model.entries.all(
    entry => trial.model.status(entry) is not :checking | :cooling | :sending
  )
  trial.model
}

fn Trial.play(edit self, step: Step) {
  @take_step(step)
  @compare()
}

fn Trial.compare(self) {
  expect @state.items.size() == @model.entries.size
  for batch, entries in @model.entries.group_by(entry => entry.id.batch) {
    listing = views.listing(@state, batch, entries.map(entry => entry.id), @state.uptime)
    for index, entry in entries {
      shown = listing.items[index]
      expect (shown.status, shown.approved_by) == (@model.status(entry), entry.approved_by)
      expect shown.seconds_left == if entry.is_open() { entry.seconds_left } else { 0 }

      // A shift only explains a wrong address. shifts.tests covers when one is named.
      var concerns = Set.of(shown.findings.map(finding => finding.concern))
      if entry.concerns.has(:unapproved_address) or entry.concerns.has(:changed_address) {
        concerns.retain(concern => concern is not :shifted_list)
      }

      expect concerns == entry.concerns
    }

    expect @state.is_finished(batch)
      == entries.all(entry => entry.stage is :sent | :settled | :recalled)
  }
}

fn Trial.take_step(edit self, step: Step) {
  before = copy @state
  match step {
    :submit(rows) => @submit(rows)
    :recall(pick, is_whole_batch) => @recall(@selection(pick, is_whole_batch) else return)
    :postpone(pick, is_whole_batch, seconds) =>
      @postpone(@selection(pick, is_whole_batch) else return, seconds)
    :review(pick, is_whole_batch, reviewer) =>
      @review(@selection(pick, is_whole_batch) else return, reviewer)
    :approve(pick, reviewer) =>
      @approve(from_end(@reviewed_batches.size, pick) else return, reviewer)
    :settle(pick) => @settle(from_end(@model.entries.size, pick) else return)
    :toggle_address(client, mailbox) => @toggle_address((client.name, "{mailbox.name}@x.ch"))
    :toggle_account(client, holder) => @toggle_account((client.name, account_of(holder.name)))
    :check(pick, is_readable) => @check(pick, is_readable)
    :pass(seconds) => @pass(seconds)
    :move_date(hours) => @model.hour += hours
    :start_sending => @start_sending()
    :finish_sending(outcome) => @finish_sending(outcome)
    :send_all => return @send_all()
  }

  var tx = saved_state.fake_tx("", Moment.epoch())
  saved_state.run_rules(before, @state, edit tx)
  expect tx.broken_rule is none
}

// Each of these steps is a change of its own, as it is in the daemon.
fn Trial.send_all(edit self) {
  @take_step(:finish_sending(:not_sent))
  @take_step(:pass(60))
  while @model.entries.any(entry => @model.is_unchecked(entry)) { @take_step(:check(0, true)) }
  while @model.entries.any(entry => @model.is_due(entry)) {
    @take_step(:start_sending)
    @take_step(:finish_sending(:sent))
  }
}

fn from_end(size: Int, pick: Pick) -> Int? {
  if size == 0 { none } else { size - 1 - pick % size }
}

fn Trial.selection(self, pick: Pick, is_whole_batch: Bool) -> Selection? {
  id = @model.entries[try from_end(@model.entries.size, pick)].id
  Selection { batch: id.batch, items: if is_whole_batch { [] } else { [id.number] } }
}

fn is_selected(entry: model.Entry, selection: Selection) -> Bool {
  entry.id.batch == selection.batch and selection.items.all(number => number == entry.id.number)
}

fn Trial.submit(edit self, rows: Rows) {
  batch = "b{@model.entries.size}"
  letters = List.filled_by(rows.size, index => {
    Row { client, mailbox, document, is_public, file_name } = rows[index]
    name = if document is some(pick) { "d{pick % 4}" } else { "{batch}-{index}" }
    suffix = if is_public { " public" } else { "" }
    var letter = fixtures.letter("{client.name} {(mailbox else client).name} {name}{suffix}")
    if file_name is some(pick) {
      letter.file_name = if pick % 2 == 0 { "q4.pdf" } else { "Q4.pdf" }
    }

    letter
  })

  details = Batch { submitter: 1, submitted_at: Moment.epoch() + 1h * @model.hour, upload: batch }
  @state.submit(batch, details, letters, Policy { hold: 1m, flood_floor: 8 }, @state.uptime)
  @model.submit(batch, letters)
}

fn Trial.recall(edit self, selection: Selection) {
  var recalled = List<Int>(), too_late = List<Int>()
  for edit entry in @model.entries {
    if not is_selected(entry, selection) { continue }
    if entry.recall() { recalled.push(entry.id.number) } else { too_late.push(entry.id.number) }
  }

  expect @state.recall(selection, 1)
    == protocol.Recalled { batch: selection.batch, recalled, too_late }
}

fn Trial.postpone(edit self, selection: Selection, seconds: Delay) {
  var postponed = List<Int>(), too_late = List<Int>()
  for edit entry in @model.entries {
    if not is_selected(entry, selection) or entry.stage is :recalled { continue }
    entry.postpone(seconds)
    number = entry.id.number
    if entry.stage is :cooling { postponed.push(number) } else { too_late.push(number) }
  }

  expect @state.postpone(selection, @state.uptime + seconds * 1000)
    == protocol.Postponed { batch: selection.batch, postponed, too_late }
}

fn Trial.review(edit self, selection: Selection, reviewer: Reviewer) {
  code = "{@reviewed_batches.size}"
  @reviewed_batches.push(selection.batch)
  @state.show(@state.select(selection), Sighting { reviewer, code })
  for edit entry in @model.entries {
    if is_selected(entry, selection) { entry.show(reviewer, code) }
  }
}

fn Trial.approve(edit self, review: Int, reviewer: Reviewer) {
  code = "{review}"
  var covered = 0
  for edit entry in @model.entries {
    if entry.approve(reviewer, code) { covered += 1 }
  }

  selection = Selection { batch: @reviewed_batches[review] }
  approved = @state.approve(selection, Sighting { reviewer, code }) catch Refusal { .. } { 0 }
  expect approved == covered
}

fn Trial.settle(edit self, index: Int) {
  edit entry = @model.entries[index]
  if entry.stage is :unconfirmed | :settled {
    @state.settle(entry.id, 7)
    entry.stage = :settled
  } else {
    expect @state.settle(entry.id, 7) fails Refusal { .. }
  }
}

fn Trial.toggle_address(edit self, pair: (Text, Text)) {
  others = @model.approved.filter(other => other != pair)
  approved = if @model.approved.has(pair) { others } else { others + [pair] }
  @state.approve_addresses(approved.map(((client, address)) => Recipient { client, address }))
  @model.approve_addresses(approved)
}

fn account_of(client: Str) -> Text { "1000-{client}" }

// The first list gives each client its usual account.
fn Trial.toggle_account(edit self, pair: (Text, Text)) {
  holdings: List<(Text, Text)> = if @model.lists == 0 {
    Client.all.map(client => (copy client.name, account_of(client.name)))
  } else if @model.holdings.has(pair) {
    @model.holdings.filter(other => other != pair)
  } else {
    @model.holdings + [pair]
  }

  if holdings.is_empty() { return }  // The protocol refuses it.
  @state.list_accounts(holdings.map(((client, account)) => Holding { client, account }))
  @model.holdings = holdings
  @model.lists += 1
}

// A document that a row doesn't choose is its client's own statement.
fn words_of(letter: Letter) -> List<Text> {
  match letter.document {
    "d0" => []
    "d1" => [account_of("ann")]
    "d2" => [account_of("cy"), account_of("bo")]
    "d3" => Client.all.map(client => account_of(client.name))
    else => [account_of(letter.client)]
  }
}

fn Trial.check(edit self, pick: Pick, is_readable: Bool) {
  unchecked = @state.unchecked_batches().flat_map(batch => @state.unchecked_items(batch, 100))
  expect Set.of(unchecked.map(((id, _)) => id))
    == Set.of(@model.entries.filter(entry => @model.is_unchecked(entry)).map(entry => entry.id))

  (id, item) = unchecked[from_end(unchecked.size, pick) else return]
  words = words_of(item.letter)
  reading = if is_readable {
    Reading.shown(Finder(@state.accounts.all()).shown_in(words.join(" ")))
  } else {
    Reading.failed("it can't be read")
  }

  @state.record_checks(@model.lists, [Check { id, reading: Frozen.of(reading) }])
  index = @model.entries.find_where(entry => entry.id == id) else panic("it was submitted")
  @model.check(index, if is_readable { words } else { none })
}

fn Trial.pass(edit self, seconds: Int) {
  @state.advance_to(@state.uptime + seconds * 1000)
  @model.pass(seconds)
}

// The command takes one item at a time.
fn Trial.start_sending(edit self) {
  if @model.entries.any(entry => entry.stage is :sending) { return }
  id = @state.next_due(@state.uptime) else {
    expect not @model.entries.any(entry => @model.is_due(entry))
    return
  }

  expect @model.entries.any(entry => entry.id == id and @model.is_due(entry))
  edit leaving = @model.entries.first_where(entry => entry.id == id) else panic("it was submitted")
  expect @state.start_sending(id) == state.Parcel { letter: leaving.letter, upload: id.batch }
  leaving.stage = :sending
}

fn Trial.finish_sending(edit self, outcome: Outcome) {
  edit leaving = @model.entries.first_where(entry => entry.stage is :sending) else return
  @state.finish_sending(leaving.id, outcome)
  leaving.finish_sending(outcome)
}

test "any history agrees with the model" (steps: List<Step>) { _ = play(steps) }

// ## Long histories

// Generated steps seldom add up to a day's mail, or leave a batch with only one thing wrong. These
// are mostly ordinary batches, which build up the history that later ones depart from.
fn busy_weeks(seed: u64) -> List<Step> {
  var rng = random.new(seed), steps = List<Step>()
  while steps.size < 70 {
    pick: Pick = if rng.below(2) == 0 { 0 } else { rng.below(12) }
    reviewer: Reviewer = 7 + rng.below(2)
    (client, mailbox) = (Client.all[rng.below(3)], Client.all[rng.below(3)])
    steps.append(match rng.below(24) {
      0..=6 => [:submit(List.filled_by(1 + rng.below(5), _ => draw_row(edit rng, client)))]
      7..=9 => [:send_all]
      10..=12 => [:review(pick, true, reviewer), :approve(0, reviewer)]
      13 | 14 => [:move_date(date_moves[rng.below(date_moves.size)])]
      15 => [:review(pick, rng.below(2) == 0, reviewer)]
      16 => [:approve(pick, reviewer)]
      17 => [:recall(pick, rng.below(2) == 0)]
      18 => [:toggle_address(client, client), :toggle_address(client, client)]
      19 => [
        :toggle_address(client, mailbox),
        :submit([Row { client, mailbox, document: none, is_public: false }]),
      ]
      20 | 21 => [:pass(59 + rng.below(3)), :start_sending]
      22 => [:finish_sending(Outcome.all[rng.below(3)])]
      else => [:settle(pick)]
    })
  }

  steps
}

// These are around the edges of a flood's window, and of the days that it's compared with.
const date_moves: List<Hours> = [1, 23, 24, 25, 48, 48, 48, -1, -24, -25, 24 * 400, 24 * 401]

// A batch leans toward one client, or that client's flood would always be everyone's too.
fn draw_row(edit rng: random.Rng, favorite: Client) -> Row {
  Row {
    client: if rng.below(3) == 0 { Client.all[rng.below(3)] } else { favorite },
    mailbox: if rng.below(20) == 0 { Client.all[rng.below(3)] } else { none },
    document: if rng.below(7) == 0 { Pick.of(rng.below(4)) } else { none },
    is_public: rng.below(2) == 0,
    file_name: if rng.below(6) == 0 { Pick.of(rng.below(2)) } else { none },
  }
}

test "a long history agrees with the model" (seed: u64) { _ = play(busy_weeks(seed)) }

// The same weeks, with lists of accounts and checks between their steps.
fn checked_weeks(seed: u64) -> List<Step> {
  var rng = random.new(seed), steps = List<Step>()
  for step in busy_weeks(seed) {
    steps.push(step)
    match rng.below(8) {
      0 => steps.push(:toggle_account(Client.all[rng.below(3)], Client.all[rng.below(3)]))
      1..=4 => steps.push(:check(rng.below(100), is_readable: rng.below(3) > 0))
      else => {}
    }
  }

  steps
}

test "a long history with accounts agrees with the model" (seed: u64) {
  set_time_limit(120s)
  _ = play(checked_weeks(seed))
}

// The weeks with accounts, and postponements between their steps. Some come too late.
fn postponed_weeks(seed: u64) -> List<Step> {
  var rng = random.new(seed), steps = List<Step>()
  for step in checked_weeks(seed) {
    steps.push(step)
    postponement = Step.postpone(rng.below(6), rng.below(2) == 0, 1 + rng.below(240))
    match rng.below(12) {
      0 | 1 => steps.push(postponement)
      2 => steps.append([:pass(60), :start_sending, postponement, :pass(rng.below(60))])
      else => {}
    }
  }

  steps
}

test "a long history with postponements agrees with the model" (seed: u64) {
  set_time_limit(120s)
  _ = play(postponed_weeks(seed))
}

const account_reasons: List<Concern> = [:unchecked_document, :foreign_account, :missing_account]

// This fails if the long histories stop reaching what they're for.
test "long histories send ordinary and approved mail, and freeze a batch for each reason alone" {
  var only_reasons = Set<Concern>(), sent_unreviewed = 0, sent_approved = 0
  for seed in 0..20 {
    for _, entries in play(busy_weeks(u64(seed))).entries.group_by(entry => entry.id.batch) {
      if Set.of(entries.flat_map(entry => entry.concerns.keys())).keys() is [concern] {
        only_reasons.add(concern)
      }

      sent = entries.filter(entry => entry.stage is :sent)
      sent_unreviewed += sent.count(entry => entry.approved_by is none)
      sent_approved += sent.count(entry => entry.approved_by is not none)
    }
  }

  expect sent_unreviewed >= 50 and sent_approved >= 50
  expect only_reasons
    == Set.of(Concern.all.filter(concern => concern is not :shifted_list | :damaged_document))
      .difference(Set.of(account_reasons))
}

test "long histories with accounts send checked mail, and freeze a batch for each check's reason" {
  histories = List.filled_by(20, seed => play(checked_weeks(u64(seed))).entries)
  batches = histories.flat_map(history => history.group_by(entry => entry.id.batch).values())
  reasons = batches.map(batch => Set.of(batch.flat_map(entry => entry.concerns.keys())).keys())
  expect account_reasons.filter(concern => reasons.has([concern])) == account_reasons

  sent = batches.flat_map(batch => batch.filter(entry => entry.stage is :sent))
  expect sent.any(entry => entry.checked_against > 0 and entry.approved_by is none)
  expect sent.any(entry => entry.concerns.has(:foreign_account))
}
