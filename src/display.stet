// The daemon's replies, as text for people.
import ./protocol { ItemView, Listing, Overview, Summary }

pub fn overview(shown: Overview) -> Text {
  if shown.batches.is_empty() { return "nothing is waiting" }
  shown.batches.map(batch => summary(batch)).join("\n")
}

pub fn summary(shown: Summary) -> Text {
  reasons = if shown.concerns.is_empty() { "" } else { " ({tally(shown.concerns)})" }
  "{shown.batch}: {tally(shown.counts)}{reasons}"
}

fn tally(counts: Map<Text, Int>) -> Text {
  counts.map((name, count) => "{count} {name}").join(", ")
}

// The summary comes first, so that someone who asks for a few items sees the whole batch's reasons.
pub fn listing(shown: Listing) -> Text {
  batch = shown.summary.batch
  var lines = [summary(shown.summary)] + shown.items.map(item => item_lines(batch, item))
  if shown.code is some(code) {
    lines.push("to release the frozen items above: approve {batch} {code}")
  }

  lines.join("\n")
}

pub fn too_late(verb: Str, batch: Str, numbers: [Int]) -> Text {
  "too late to {verb} {numbers.map(number => "{batch}/{number}").join(", ")}"
}

fn item_lines(batch: Str, item: ItemView) -> Text {
  var text = "{batch}/{item.number} {item.status.name}: {item.document}"
  if item.public { text.add(" (public)") }
  text.add(" for {item.client} at {item.address}")
  if item.seconds_left > 0 { text.add(", {minutes(item.seconds_left)} left") }

  if item.approved_by is some(user) { text.add(", approved by user {user}") }
  if item.recalled_by is some(user) { text.add(", recalled by user {user}") }
  for finding in item.findings { text.add("\n  {finding.concern.name}: {finding.detail}") }
  text
}

fn minutes(seconds: Int) -> Text { "{seconds / 60}m{(seconds % 60).zero_pad(2)}s" }
