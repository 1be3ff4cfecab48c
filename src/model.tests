// A slow, plain mailroom, written from README.md and NOTES.md. It has no indexes, and calls none of
// the code that it's compared with.
import ./findings { Concern }
import ./item { ItemId, Letter, Outcome }
import ./protocol { Status }

const hold_seconds = 60
const retry_seconds = 60
const flood_floor = 8
const client_flood_floor = 5

pub data Entry {
  id: ItemId,
  letter: Letter,
  submitted_hour: Int,
  seconds_left: Int = hold_seconds,
  stage: Status = :cooling,  // never :frozen or :checking
  is_frozen: Bool = false,
  concerns: Set<Concern> = Set(),
  codes: Map<Int, Text> = Map(),  // by reviewer
  approved_by: Int? = none,
  was_recalled_late: Bool = false,
  seconds_if_put_off: Int = 0,  // what's left of postponements that came too late
  checked_against: Int = 0,     // the number of a list
  counted_accounts: List<Text> = [],
}

pub fn Entry.is_open(self) -> Bool { @stage is :cooling | :sending }

pub data Model {
  approved: List<(Text, Text)> = [],  // clients and their addresses
  entries: List<Entry> = [],
  hour: Int = 0,                      // the date, counted from midnight in UTC
  holdings: List<(Text, Text)> = [],  // clients and their accounts
  lists: Int = 0,                     // how many there have been
}

pub fn Model.is_unchecked(self, entry: Entry) -> Bool {
  entry.is_open() and entry.checked_against != @lists
}

pub fn Model.status(self, entry: Entry) -> Status {
  if entry.stage is not :cooling { return entry.stage }
  if entry.is_frozen { return :frozen }
  is_waiting = @entries.any(other => other.id.batch == entry.id.batch and @is_unchecked(other))
  if is_waiting { :checking } else { :cooling }
}

pub fn Model.is_due(self, entry: Entry) -> Bool {
  entry.seconds_left == 0 and @status(entry) is :cooling
}

pub fn Model.submit(edit self, batch: Str, letters: [Letter]) {
  for index, letter in letters {
    @entries.push(Entry { id: ItemId { batch, number: index + 1 }, letter, submitted_hour: @hour })
  }

  var found = List<(Int, Concern)>()
  for index, entry in @entries {
    document = entry.letter.document
    if letters.any(letter => letter.document == document) and @is_shared(document) {
      found.push((index, :shared_document))
    }

    if entry.id.batch == batch {
      for concern in @concerns_about(entry) { found.push((index, concern)) }
    }
  }

  found.append(@flood(:flood, flood_floor, _ => true))
  for client in Set.of(letters.map(letter => letter.client)) {
    found.append(@flood(:client_flood, client_flood_floor, entry => entry.letter.client == client))
  }

  for (index, concern) in found { @flag(index, concern) }
}

fn Model.is_shared(self, document: Str) -> Bool {
  copies = @entries.map(entry => entry.letter).filter(letter => letter.document == document)
  copies.any(letter => not letter.is_public)
    and Set.of(copies.map(letter => letter.client)).size > 1
}

fn Model.concerns_about(self, new: Entry) -> List<Concern> {
  Letter { client, address, document, file_name, .. } = new.letter
  var concerns = List<Concern>()

  sent = @entries.filter(entry => entry.stage is :sent).map(entry => entry.letter)
  if not @approved.has((client, address)) {
    concerns.push(:unapproved_address)
  } else if sent.any(
    letter => letter.client == client or letter.address.equals_no_case_ascii(address)
  ) and not sent.any(letter => letter.client == client and letter.address == address) {
    concerns.push(:changed_address)
  }

  standing = @entries.filter(entry => entry.stage is not :recalled)
  theirs = standing.filter(entry => entry.letter.client == client)
  others = theirs.filter(entry => entry.letter.address == address and entry.id != new.id)
  within_a_day = others.filter(entry => (entry.submitted_hour - @hour).abs() <= 24)
  if others.any(entry => entry.letter.document == document)
      or within_a_day.any(entry => entry.letter.file_name == file_name) {
    concerns.push(:duplicate)
  }

  concerns
}

// If the mail in that scope is a flood, this finds each counted item that lacks the reason.
fn Model.flood(
  self,
  concern: Concern,
  floor: Int,
  is_in_scope: fn(Entry) -> Bool,
) -> List<(Int, Concern)> {
  var found = List<(Int, Concern)>()
  if not @is_flood(@entries.filter(entry => is_in_scope(entry)), floor) { return found }
  for index, entry in @entries {
    if is_in_scope(entry) and @is_counted(entry) and not entry.concerns.has(concern) {
      found.push((index, concern))
    }
  }

  found
}

fn Model.is_counted(self, entry: Entry) -> Bool {
  entry.stage is not :recalled
    and entry.approved_by is none
    and @hour - 24 < entry.submitted_hour <= @hour + 24
}

fn Model.is_flood(self, entries: [Entry], floor: Int) -> Bool {
  recent = entries.count(entry => @is_counted(entry))

  // Neither today nor yesterday is an earlier day, since the past 24 hours touch both.
  ages = entries
    .filter(entry => entry.stage is :sent)
    .map(entry => @hour.floor_div(24) - entry.submitted_hour.floor_div(24))
    .filter(days => 2 <= days <= 400)
  recent > floor and ages.all(age => recent > 2 * ages.count(other => other == age))
}

fn Model.flag(edit self, index: Int, concern: Concern) {
  if not @entries[index].is_open() { return }
  @entries[index].concerns.add(concern)
  batch = copy @entries[index].id.batch
  for edit entry in @entries {
    if entry.id.batch != batch or not entry.is_open() { continue }
    entry.is_frozen = true
    entry.approved_by = none
    entry.codes.clear()
  }
}

pub fn Model.approve_addresses(edit self, take approved: List<(Text, Text)>) {
  earlier = replace(edit @approved, approved)
  for index in 0..@entries.size {
    pair: (Text, Text) = (@entries[index].letter.client, @entries[index].letter.address)
    if earlier.has(pair) and not @approved.has(pair) { @flag(index, :unapproved_address) }
  }
}

// `words` is the document's text, if it could be read.
pub fn Model.check(edit self, index: Int, words: List<Text>?) {
  @entries[index].checked_against = @lists
  entry = copy @entries[index]
  listed = (words else []).filter(word => @holdings.any(((_, account)) => account == word))
  foreign = listed.filter(account => not @holdings.has((entry.letter.client, account)))

  concern: Concern = if words is none {
    :unchecked_document
  } else if not foreign.is_empty() {
    :foreign_account
  } else if listed.is_empty() and not entry.letter.is_public {
    :missing_account
  } else {
    return
  }

  has_further = foreign.any(account => not entry.counted_accounts.has(account))
  if has_further { @entries[index].counted_accounts = foreign }
  if has_further or not entry.concerns.has(concern) { @flag(index, concern) }
}

pub fn Model.pass(edit self, seconds: Int) {
  for edit entry in @entries {
    entry.seconds_left = max(entry.seconds_left - seconds, 0)
    entry.seconds_if_put_off = max(entry.seconds_if_put_off - seconds, 0)
  }
}

// Returns whether the recall is acknowledged.
pub fn Entry.recall(edit self) -> Bool {
  if @stage is :cooling { @stage = :recalled }
  if @stage is :sending { @was_recalled_late = true }
  @stage is :recalled
}

pub fn Entry.postpone(edit self, seconds: Int) {
  if @stage is :cooling and seconds > @seconds_left { @seconds_left = seconds }
  if @stage is :sending and seconds > @seconds_if_put_off { @seconds_if_put_off = seconds }
}

pub fn Entry.show(edit self, reviewer: Int, code: Str) {
  if @stage is :cooling and @is_frozen { @codes[reviewer] = code }
}

// Returns whether the code covered it.
pub fn Entry.approve(edit self, reviewer: Int, code: Str) -> Bool {
  if not @is_open() or not @is_frozen or @codes.get(reviewer) != code { return false }
  @is_frozen = false
  @approved_by = reviewer
  true
}

pub fn Entry.finish_sending(edit self, outcome: Outcome) {
  @stage = match outcome {
    :sent => :sent
    :unknown => :unconfirmed
    :not_sent => if @was_recalled_late { :recalled } else { :cooling }
  }

  if @stage is :cooling { @seconds_left = max(retry_seconds, @seconds_if_put_off) }
}
