// The tests in this folder run the real main against fakes of both servers, on a simulated machine.
// This file makes their runs and checks their logs.
import server/scenarios { checkpoint, run_command, wait }

with scenarios

// ## Making a run

// `log` leaves out the first line, which has the time.
pub data Run { is_dry_run: Bool, exit_code: Int, log: List<Text>, stderr: Text }

// It checks the log's first line, and that no change is sent by a run that shouldn't send any.
fn make_run(arguments: Str, is_dry_run: Bool) -> Run {
  (option, first_words) = if is_dry_run { ("--dry-run", "dry run") } else { ("", "run") }
  since = checkpoint()
  ended = run_command("--state state {option} {arguments}")
  lines = ended.stdout.lines().map(line => Text(line))
  expect lines[0].starts_with("{first_words} started at 2027-")
  if is_dry_run or ended.exit_code == 3 {
    expect since.outgoing_calls("POST").is_empty() and since.outgoing_calls("PATCH").is_empty()
  }

  Run { is_dry_run, exit_code: ended.exit_code, log: copy lines[1..], stderr: ended.stderr }
}

pub fn run_now(arguments: Str = "eng") -> Run { make_run(arguments, is_dry_run: false) }

pub fn dry_run_now(arguments: Str = "eng") -> Run { make_run(arguments, is_dry_run: true) }

pub fn next_hour(arguments: Str = "eng") -> Run {
  wait(1h)
  run_now(arguments)
}

// The next hour's run, in which one change that hangs uses up the lifetime.
pub fn short_run() -> Run { next_hour("--lifetime 3s eng") }

// ## Checking its log

// Checks a run's exit code and its whole log. To keep `lines` short, they leave out the line that
// says that the run finished, the "about to" line before each outcome, and why a change failed.
pub fn expect_log(run: Run, exit_code: Int, lines: List<Text>) {
  var expected = List<Text>()
  for line in lines {
    if announcement_of(line) is some(announcement) { expected.push(announcement) }
    expected.push(line)
  }

  if exit_code != 3 {
    expected.push(if run.is_dry_run { "dry run finished" } else { "run finished" })
  }

  expect run.log.map(line => without_reason(line)) == expected
  expect run.exit_code == exit_code
}

fn announcement_of(outcome: Str) -> Text? {
  (word, rest) = outcome.cut(' ')
  match word {
    "disabled" => "about to disable {try rest}"
    "enabled" => "about to enable {try rest}"
    "created" => "about to create {try rest}"
    "failed" | "tried" => "about {try rest}"
    else => none
  }
}

fn without_reason(line: Str) -> Text {
  if line.starts_with("failed to ") { return line.cut(':').0 }
  if line.starts_with("tried to ") { line.cut(',').0 } else { line }
}

// ## Lines that many logs have

pub fn held_first(user: Str) -> Text { "held back {user}: absent for the first time" }

pub fn held_expired(user: Str) -> Text { "held back {user}: the directory's answers expired first" }

pub fn held_over(user: Str) -> Text { "held back {user}: over the limit on disablings" }

pub fn held_disabled(user: Str) -> Text {
  "held back {user}: entitled, but the account is disabled, so enable it by hand"
}

pub fn too_many(due: Int, limit: Int) -> Text {
  "too many disablings: {due} are due, and the limit is {limit}"
}

pub fn stopped(reason: Str) -> Text { "run stopped with no account changed: {reason}" }
