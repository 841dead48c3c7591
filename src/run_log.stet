// The run log, which goes to standard output with one line for each event.
import error
import io
import ./verdicts { Hold }

pub type Action = create | disable | enable

// A case with a Text holds the name of the user or the group that it's about.
pub type Event =
  | started(Moment)
  | dry_run_started(Moment)
  | cycle(List<Text>)
  | missing_group(Text)
  | too_many(due: Size, limit: Size)
  | would(Text, Action)
  | about_to(Text, Action)
  | created(Text)
  | exists(Text)
  | disabled(Text)
  | enabled(Text)
  | held(Text, Hold)
  | failed(Text, Action, error.Error)       // the change is known to have had no effect
  | unconfirmed(Text, Action, error.Error)  // it may have been made
  | finished
  | dry_run_finished
  | stopped(LogLine)
  | stopped_after_changes(LogLine)

// Names come from other servers. A LogLine quotes them, so that none can forge a line.
Event is Shown {
  fn text(self) -> LogLine {
    match self {
      :started(now) => "run started at {now}"
      :dry_run_started(now) => "dry run started at {now}"
      :cycle(groups) => {
        var line: LogLine = "cycle:"
        for group in groups { line.add(" {group}") }
        line
      }
      :missing_group(group) => "missing subgroup {group}: taken as empty"
      :too_many(due, limit) => "too many disablings: {due} are due, and the limit is {limit}"
      :would(user, action) => "would {action.name} {user}"
      :about_to(user, action) => "about to {action.name} {user}"
      :created(user) => "created {user}"
      :exists(user) => "exists {user}: the app says that it has this account already"
      :disabled(user) => "disabled {user}"
      :enabled(user) => "enabled {user}"
      :held(user, hold) => "held back {user}: {hold.reason}"
      :failed(user, action, reason) => "failed to {action.name} {user}: {reason}"
      :unconfirmed(user, action, reason) => {
        "tried to {action.name} {user}, but the app didn't confirm it: {reason}"
      }
      :finished => "run finished"
      :dry_run_finished => "dry run finished"
      :stopped(reason) => "run stopped with no account changed: {reason}"
      :stopped_after_changes(reason) => "run stopped after its changes: {reason}"
    }
  }
}

fn Event.line(self) -> Text { "{@text()}\n" }

// `unfinished` counts the changes that failed, weren't confirmed or ran out of time, and
// `over_limit` the accounts that the limit on disablings spared.
pub type RunLog { pub readonly unfinished: Size, pub readonly over_limit: Size }

pub fn RunLog.start(now: Moment, is_dry_run: Bool = false) -> RunLog {
  var log = RunLog { unfinished: 0, over_limit: 0 }
  log.add(if is_dry_run { :dry_run_started(now) } else { :started(now) })
  log
}

// The log couldn't be written.
pub data Lost {}

// Fails if the line can't be written, so that a run makes no changes that it can't log. Printing
// through `Console` would let a closed pipe kill the run before it had saved its state.
pub fn RunLog.add(edit self, event: Event) {
  claim if succeeds {
    last io.write_stdout(written) returned _ and written == event.line().bytes
  }

  io.write_stdout(event.line()) catch _ { fail Lost {} }
  if event is :held(_, :expired) | :failed(_, _, _) | :unconfirmed(_, _, _) { @unfinished += 1 }
  if event is :held(_, :over_limit) { @over_limit += 1 }
}
