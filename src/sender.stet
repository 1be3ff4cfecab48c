// Runs the operator's sending command on one item.
import cli
import error
import exec
import ./item { ItemId, Letter, Outcome }

// With this exit code (EX_TEMPFAIL), the command promises that it has sent nothing.
const try_again_later = 75

pub data Sender { program: cli.Setting, timeout: Duration }

// A wrong name would otherwise only show when the first holding period ended.
pub fn Sender.check(self) {
  program = @program.setting()
  as_server = exec.Start { inherits: false }  // A server searches less of PATH.
  exec.check_exists("{program}", as_server) catch e { fail error.other("can't run {program}: {e}") }
}

// The recipient goes in variables, since every user can read a process's arguments. The input is
// the file itself, so the command can't get half of a document if the daemon is killed.
pub fn Sender.send(self, id: ItemId, letter: Letter, document: Path) -> Outcome {
  // The command runs once at most, and is given this document and this recipient.
  claim exec.run.calls.size <= 1
  claim never uses programs except [exec.run]
  claim before exec.run(options: given) {
    identical(given.input, exec.Stdio.file(document, :read))
      and sets(given, "MAILROOM_CLIENT", letter.client)
      and sets(given, "MAILROOM_ADDRESS", letter.address)
      and sets(given, "MAILROOM_FILE_NAME", letter.file_name)
  }

  claim (result is :sent) == exited_with_success()
  claim (result is :not_sent) == certainly_sent_nothing()

  options = exec.Start {
    input: :file(document, :read),
    input_permit: exec.any_input(),
    output: :inherit,
    error: :inherit,
    group: :tree_until_exit,  // A mailer may exit, and leave a process to finish the delivery.
    settings: [
      exec.any_env("MAILROOM_ITEM", id.label()),
      exec.any_env("MAILROOM_CLIENT", letter.client),
      exec.any_env("MAILROOM_ADDRESS", letter.address),
      exec.any_env("MAILROOM_FILE_NAME", letter.file_name),
    ],
  }

  program = @program.setting()
  status = exec.run("{program}", options, timeout: @timeout).status catch e { e.result.status }
  if status is not :exited(0) {
    Log.line("{id.label()}: the sending command ended as {status}")
  }

  outcome_of(status)
}

spec fn exited_with_success() -> Bool {
  (any exec.run returned run { run.status is :exited(0) })
    or any exec.run failed failure { failure.result.status is :exited(0) }
}

spec fn certainly_sent_nothing() -> Bool {
  (any exec.run returned run { rules_out_sending(run.status) })
    or any exec.run failed failure { rules_out_sending(failure.result.status) }
}

// The command said so, or never started. exec.ExitStatus names the failures after which it may have
// run anyway.
spec fn rules_out_sending(status: exec.ExitStatus) -> Bool {
  status is :exited(75) | :not_runnable | :failed(_)
    and status is not :failed(:busy | :canceled | :other)
}

spec fn sets(options: exec.Start, name: Str, value: Str) -> Bool {
  options.settings.any(variable => variable.name == name)
    and options.settings.all(variable => variable.name != name or variable.value == value)
}

table outcome_of(status: exec.ExitStatus) -> Outcome {
  :exited(0)                      => :sent
  :exited(sender.try_again_later) => :not_sent
  :failed(:busy) or :failed(:canceled) or :failed(:other) => :unknown
  :not_runnable or :failed(_)     => :not_sent
  else                            => :unknown
}

expect outcome_of(:exited(0)) == :sent

expect outcome_of(each(:exited(75), :not_runnable, :failed(:missing), :failed(:too_many)))
  == :not_sent

expect outcome_of(each(:exited(1), :killed(9), :timed_out, :failed(:busy))) == :unknown
