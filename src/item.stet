// One document on its way to one recipient.
import server/store
import ./access { UserId }
import ./findings { Concern, Finding }
import ./hold_clock { Uptime }
import ./names { Address, FileName, Name }

// The SHA-256 of a document, in hex.
pub type Digest = Text

// Items are numbered from 1, in the order in which their batch lists them.
pub data ItemId { batch: Name, number: Int }
pub ItemId is Ordered

pub fn ItemId.label(self) -> Text { "{@batch}/{@number}" }

// What a script asked to have sent.
pub data Letter {
  client: Name,
  address: Address,
  file_name: FileName,
  document: Digest,
  is_public: Bool,
}

pub type Stage =
  | waiting
  | sending  // The sending command has it, or is about to.
  | sent
  | unconfirmed  // The command failed or was interrupted, so it may or may not have been sent.
  | settled(by: UserId)  // It was unconfirmed, and a reviewer has followed that up.
  | recalled(by: UserId)

// Says that a reviewer was shown an item, in the review that ended with this code.
pub data Sighting { reviewer: UserId, code: Text }

pub type Clearance =
  | ordinary
  | frozen(List<Sighting>)  // each reviewer's latest, since the item was last frozen
  | approved(by: UserId)

// What came of a run of the sending command.
pub type Outcome = sent | not_sent | unknown

const retry_delay = 1m

pub type Item {
  pub readonly letter: Letter,
  pub readonly submitted_at: Moment,
  pub readonly held_until: Uptime,
  pub readonly stage: Stage = :waiting,
  pub readonly clearance: Clearance = :ordinary,
  pub readonly findings: List<Finding> = [],  // the latest one of each concern
  // Who asked for a recall while the sending command had the item.
  late_recall: UserId? = none,
  // How many runs of the command certainly sent nothing. The store's rules can't see a run, so they
  // go by this.
  pub readonly unsent_runs: Int = 0,
  // There's a list of accounts, and the item hasn't been checked against it.
  pub readonly needs_check: Bool = false,
}
  claim every method except [finish_sending] { @unsent_runs == old @unsent_runs }
  claim every method except [finish_check] { @needs_check or not old @needs_check }
  claim every method except [show] {
    @clearance == old @clearance or @clearance is :frozen([]) | :approved(_)
  }
  claim every method except [approve] { @clearance == old @clearance or @clearance is :frozen(_) }

pub Item is store.Row

pub fn Item.new(
  take letter: Letter,
  submitted_at: Moment,
  held_until: Uptime,
  needs_check: Bool,
) -> Item {
  Item { letter, submitted_at, held_until, needs_check }
}

// Whether the item may yet be passed to the sending command.
pub fn Item.is_open(self) -> Bool { @stage is :waiting | :sending }

pub fn Item.is_frozen(self) -> Bool { @clearance is :frozen(_) }

pub fn Item.has_finding(self, concern: Concern) -> Bool {
  @findings.any(finding => finding.concern == concern)
}

// This voids any earlier review or approval. An item that's being sent is frozen too, in case the
// command puts it off.
pub fn Item.freeze(edit self) {
  if @is_open() { @clearance = :frozen([]) }
}

pub fn Item.flag(edit self, take finding: Finding) {
  claim every concern: Concern {
    @has_finding(concern)
      == ((old self).has_finding(concern) or (@is_open() and concern == (old finding).concern))
  }

  if not @is_open() { return }
  @findings.retain(earlier => earlier.concern != finding.concern)
  @findings.push(finding)
  @freeze()
}

pub fn Item.awaits_check(self) -> Bool { @is_open() and @needs_check }

pub fn Item.require_check(edit self) { @needs_check = true }

pub fn Item.finish_check(edit self) { @needs_check = false }

// An item that's being sent isn't listed as frozen, so a review doesn't cover it.
pub fn Item.show(edit self, take sighting: Sighting) {
  // This replaces the reviewer's earlier code, and leaves the other reviewers' alone.
  claim every other: Sighting {
    @awaits_approval(other)
      == if other.reviewer == sighting.reviewer and @stage is :waiting {
        other.code == sighting.code and (old self).is_frozen()
      } else {
        (old self).awaits_approval(other)
      }
  }

  if @stage is :waiting and @clearance is :frozen(sightings) {
    @clearance =
      :frozen(sightings.filter(other => other.reviewer != sighting.reviewer) + [sighting])
  }
}

pub fn Item.awaits_approval(self, sighting: Sighting) -> Bool {
  @is_open() and @clearance is :frozen(sightings) and sightings.has(sighting)
}

pub fn Item.approve(edit self, sighting: Sighting) {
  if @awaits_approval(sighting) { @clearance = :approved(sighting.reviewer) }
}

// Returns true if the item will never be sent, which includes one that was recalled before.
pub fn Item.recall(edit self, user: UserId) -> Bool {
  if @stage is :waiting { @stage = :recalled(user) }
  if @stage is :sending { @late_recall = user }
  @stage is :recalled(_)
}

// This never brings an item forward. One that's being sent is postponed too, in case the command
// puts it off.
pub fn Item.postpone(edit self, until: Uptime) {
  if @is_open() { @held_until = max(@held_until, until) }
}

pub fn Item.start_sending(edit self, now: Uptime) -> Bool {
  if @stage is not :waiting or @is_frozen() or now < @held_until { return false }
  @stage = :sending
  true
}

// Lets other items go first.
pub fn Item.put_off(edit self, now: Uptime) {
  @held_until = max(@held_until, now + retry_delay.ms())
}

pub fn Item.finish_sending(edit self, outcome: Outcome, now: Uptime) {
  claim outcome is :not_sent or @unsent_runs == old @unsent_runs

  if @stage is not :sending { return }
  match outcome {
    :sent => @stage = :sent
    :unknown => @stage = :unconfirmed
    :not_sent => {
      @unsent_runs += 1
      @stage = if @late_recall is some(user) { :recalled(user) } else { :waiting }
      @put_off(now)
    }
  }
}

// Returns true if the item is settled, which includes one that was settled before.
pub fn Item.settle(edit self, user: UserId) -> Bool {
  if @stage is :unconfirmed { @stage = :settled(user) }
  @stage is :settled(_)
}
