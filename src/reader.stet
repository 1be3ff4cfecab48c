// Runs the operator's reading command on one document.
import cli
import exec

const max_text_bytes = 64 << 20

pub data Reader { program: cli.Setting, timeout: Duration }

// `why` is a sentence for the reviewer.
pub data NoText { why: Text }

pub fn Reader.text_of(self, document: Path) -> List<u8> {
  // The command gets this document, and no variables or privileges of its own.
  claim never uses programs except [exec.run]
  claim before exec.run(options: given) {
    identical(given.input, exec.Stdio.file(document, :read))
      and given.settings.is_empty()
      and given.env.is_empty()
      and given.overrides is none
      and given.privileges is none
  }

  // A text is the whole output of a run that exited with 0.
  claim if succeeds {
    last exec.run returned ended
      and ended.status is :exited(0)
      and ended.complete
      and ended.unchecked_output == result
  }

  options = exec.Start {
    input: :file(document, :read),
    input_permit: exec.any_input(),
    error: :discard,  // It may quote the text, which is never logged.
    group: :tree(1s),
  }

  program = @program.setting()
  run = exec.run(
    "{program}",
    options,
    timeout: @timeout,
    max_output_bytes: max_text_bytes,
  ) catch e {
    fail NoText { why: "the reading command {describe(e.result.status)}" }
  }

  if run.status is not :exited(0) {
    fail NoText { why: "the reading command {describe(run.status)}" }
  }

  run.unchecked_output
}

fn describe(failure: exec.ExitStatus) -> Text {
  match failure {
    :not_runnable => "can't start"
    :failed(cause) => "can't start: {cause}"
    :exited(0) => "left a process running, so its text may be incomplete"
    :exited(code) => "exited with {code}"
    :killed(signal) => "was killed by signal {signal}"
    :timed_out => "ran out of time"
    :too_large => "printed over 64 MiB"
    :needs_terminal => "tried to use the terminal"
    :canceled => "was stopped"
  }
}
