// The sending and reading commands that a scene gives the daemon.
import io
import tasks

// What the sending command has sent, how its next runs will go, and what the reading command got.
pub shared port Post = PostOffice { next_run, plan, deliver, delivered, note_reading, readings }

pub type PostOffice { runs: Deque<Run> = Deque(), letters: List<Text> = [], read: List<Text> = [] }
pub data Run { takes: Duration = 0s, delivers: Bool = true, exit_code: u8 = 0 }

pub fn PostOffice.new() -> PostOffice { PostOffice {} }

fn PostOffice.plan(edit self, run: Run) { @runs.push_back(run) }
fn PostOffice.next_run(edit self) -> Run { @runs.pop_front() else Run {} }
fn PostOffice.deliver(edit self, letter: Text) { @letters.push(letter) }
fn PostOffice.delivered(self) -> List<Text> { @letters }
fn PostOffice.note_reading(edit self, document: Text) { @read.push(document) }
fn PostOffice.readings(self) -> List<Text> { @read }

fn sending_command() -> u8 {
  run = Post.next_run()
  contents = io.read_stdin() catch _ { return 75 }
  if contents.contains("always-put-off") { return 75 }
  fields = [
    Env.get("MAILROOM_ITEM"),
    Env.get("MAILROOM_CLIENT"),
    Env.get("MAILROOM_ADDRESS"),
    Env.get("MAILROOM_FILE_NAME"),
  ]
  envelope = fields.map(field => "{field else panic("the variable is set")}").join(" ")
  if run.delivers { Post.deliver("{envelope}: {contents.utf8_lossy()}") }
  _ = tasks.sleep(run.takes)
  run.exit_code
}

// A document's words say what this does, besides printing it. Its text has a 0 for each `o`.
fn reading_command() -> u8 {
  expect Env.get("MAILROOM_CLIENT") is none
    and Env.get("MAILROOM_ADDRESS") is none
    and Env.get("MAILROOM_FILE_NAME") is none
  contents = io.read_stdin() catch _ { return 2 }
  Post.note_reading(contents.utf8_lossy())
  if contents.strip_prefix("SCAN:") is some(text) {
    io.write_stdout(text) catch _ { return 2 }
    return 0
  }

  if contents.contains("SLOW") and tasks.sleep(4s) is not :woke { return 2 }
  io.write_stdout(contents.replace("o", "0")) catch _ { return 2 }
  if contents.contains("HANG") { _ = tasks.sleep(24h) }
  if contents.contains("FAIL") { 1 } else { 0 }
}

pub fn other_program() -> u8 {
  if Env.get("MAILROOM_ITEM") is none { reading_command() } else { sending_command() }
}

// Returns the items that have been sent, such as "q4/1 q4/2".
pub fn sent() -> Text { Post.delivered().map(letter => letter.cut(' ').0).join(" ") }
