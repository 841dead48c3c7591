// These tests run the real main against fakes of both servers, on a simulated machine.
import file_details
import json
import tasks
import server/scenarios {
  Behavior, CommandResult, FakeResponse, PeerRequest, Peers, checkpoint, main_host, peer_address,
  read_file, run_command, set_peer, set_peer_behavior, start_command, wait, write_file,
}
import ./app { Account }
import ./directory { Members }

with scenarios

// ## The fake servers

shared type Servers {
  groups: Map<Text, Members>,
  accounts: List<Account>,
  // If this is set, it's the app's response to every change, and no change is made.
  refusal: FakeResponse? = none,
  // If this names a server, its lists always have another page.
  endless_server: Text? = none,
  // The app never answers, and never makes, a change to these users.
  hanging_users: List<Text> = [],
  // The app refuses every change to these users.
  refused_users: List<Text> = [],
  // Each server's `next`, on every page.
  cursors: Map<Text, Text> = Map(),
  // The directory's responses for these groups, in place of `groups`. A cursor is a position here.
  pages: Map<Text, List<FakeResponse>> = Map(),
}

Servers is Peers {
  fn respond(edit self, request: PeerRequest) -> FakeResponse {
    expect request.header("authorization") == "Bearer {request.peer}-token"
    if request.route is ["POST" | "PATCH", ..] and @refusal is some(refusal) { return refusal }
    match request.route {
      ["GET", _] if @endless_server == request.peer => {
        next = "{request.query.get("cursor") else ""}x"
        FakeResponse {
          body: "\{\"users\": [], \"groups\": [], \"accounts\": [], \"next\": \"{next}\"\}",
          delay_ms: 500,
        }
      }
      ["GET", "members"] if @pages.get(request.query["group"]) is some(pages) => {
        pages[request.query.get("cursor")?.to_int() else 0]
      }
      ["GET", "members"] => {
        members = @groups.get(request.query["group"]) else return FakeResponse { status: 404 }
        @page(request, json.object().put("users", members.users).put("groups", members.groups))
      }
      ["GET", "accounts"] => @page(request, json.object().put("accounts", @accounts))
      ["POST", "accounts"] => {
        user = request.text_at("user")
        if @hanging_users.has(user) { return no_response() }
        if @refused_users.has(user) { return FakeResponse { status: 403 } }
        if @accounts.any(account => account.user == user) { return FakeResponse { status: 409 } }
        @accounts.push(account_of(user))
        FakeResponse { status: 201 }
      }
      ["PATCH", "accounts", id] => {
        edit account = @accounts.first_where(each => each.id == id) else panic("no such account")
        if @hanging_users.has(account.user) { return no_response() }
        if @refused_users.has(account.user) { return FakeResponse { status: 403 } }
        account.is_enabled = request.body == `{"enabled":true}`
        FakeResponse { status: 204 }
      }
      else => FakeResponse { status: 404 }
    }
  }
}

fn Servers.page(self, request: PeerRequest, take lists: json.Writer) -> FakeResponse {
  cursor = @cursors.get(request.peer) else return FakeResponse { body: lists.finish() }
  FakeResponse { body: lists.put("next", cursor).finish() }
}

// `next` is the position of the page after it.
fn page_of(users: List<Text>, groups: List<Text> = [], next: Int? = none) -> FakeResponse {
  lists = json.object().put("users", users).put("groups", groups)
  FakeResponse { body: lists.put("next", next.map(at => Text("{at}"))).finish() }
}

fn no_response() -> FakeResponse { FakeResponse { status: 0, delay_ms: 60_000 } }

fn account_of(user: Str) -> Account { Account { id: "id-{user}", user, is_enabled: true } }

// Bob has no account yet, and Cy has left.
with Peers = Servers {
  groups: Map.of_pairs([
    ("eng", Members { users: ["ann"], groups: ["ops"] }),
    ("ops", Members { users: ["bob"], groups: ["eng"] }),
  ]),
  accounts: [account_of("ann"), account_of("cy")],
}

fn enabled_users() -> List<Text> {
  Peers.accounts.filter(account => account.is_enabled).map(account => account.user)
}

// ## Running the tool

fn with_servers(scene: fn()) {
  variables: [Str] = [
    "DIRECTORY_URL={peer_address("directory")}",
    "DIRECTORY_TOKEN=directory-token",
    "APP_URL={peer_address("app")}",
    "APP_TOKEN=app-token",
  ]
  scenarios.run(main, autostart: false, settings: variables, scene)
}

// `log` leaves out the first line, which has the time.
data Run { is_dry_run: Bool, exit_code: Int, log: List<Text>, stderr: Text }

// It checks the log's first line, and that no change is sent by a run that shouldn't send any.
fn make_run(arguments: Str, is_dry_run: Bool) -> Run {
  (option, first_words) = if is_dry_run { ("--dry-run", "dry run") } else { ("", "run") }
  since = checkpoint()
  ended = run_command("--state state {option} {arguments}")
  lines = ended.stdout.lines().map(line => Text(line))
  expect lines[0].starts_with("{first_words} started at 2027-")
  if is_dry_run or ended.exit_code == 3 {
    expect since.outgoing_calls("POST").is_empty() and since.outgoing_calls("PATCH").is_empty()
  }

  Run { is_dry_run, exit_code: ended.exit_code, log: copy lines[1..], stderr: ended.stderr }
}

fn run_now(arguments: Str = "eng") -> Run { make_run(arguments, is_dry_run: false) }

fn dry_run_now(arguments: Str = "eng") -> Run { make_run(arguments, is_dry_run: true) }

fn next_hour(arguments: Str = "eng") -> Run {
  wait(1h)
  run_now(arguments)
}

// The next hour's run, in which one change that hangs uses up the lifetime.
fn short_run() -> Run { next_hour("--lifetime 3s eng") }

// Checks a run's exit code and its whole log. To keep `lines` short, they leave out the line that
// says that the run finished, the "about to" line before each outcome, and why a change failed.
fn expect_log(run: Run, exit_code: Int, lines: List<Text>) {
  var expected = List<Text>()
  for line in lines {
    if announcement_of(line) is some(announcement) { expected.push(announcement) }
    expected.push(line)
  }

  if exit_code != 3 {
    expected.push(if run.is_dry_run { "dry run finished" } else { "run finished" })
  }

  expect run.log.map(line => without_reason(line)) == expected
  expect run.exit_code == exit_code
}

fn announcement_of(outcome: Str) -> Text? {
  (word, rest) = outcome.cut(' ')
  match word {
    "disabled" => "about to disable {try rest}"
    "enabled" => "about to enable {try rest}"
    "created" => "about to create {try rest}"
    "failed" | "tried" => "about {try rest}"
    else => none
  }
}

fn without_reason(line: Str) -> Text {
  if line.starts_with("failed to ") { return line.cut(':').0 }
  if line.starts_with("tried to ") { line.cut(',').0 } else { line }
}

fn stopped(reason: Str) -> Text { "run stopped with no account changed: {reason}" }

// ## Tests

test "two hours bring the accounts into line" {
  with_servers(() => {
    first = next_hour()
    expect first.exit_code == 0 and first.stderr == ""
    expect first.log == [
      "cycle: eng ops",
      "held back cy: absent for the first time",
      "about to create bob",
      "created bob",
      "run finished",
    ]
    expect next_hour().log
      == ["cycle: eng ops", "about to disable cy", "disabled cy", "run finished"]
    expect enabled_users() == ["ann", "bob"]
  })
}

test "partial answers that aren't in a row cost nobody their account" {
  with_servers(() => {
    whole = copy Peers.groups["eng"]
    for _ in 0..3 {
      Peers.groups["eng"] = whole
      expect next_hour().exit_code == 0
      Peers.groups["eng"] = Members {}
      expect next_hour().log.has("held back ann: absent for the first time")
    }

    expect enabled_users() == ["ann", "bob"]
  })
}

test "every group on the command line counts" {
  with_servers(() => {
    Peers.groups["support"] = Members { users: ["cy", "di"] }
    for _ in 0..2 { expect next_hour("eng support").exit_code == 0 }
    expect enabled_users() == ["ann", "cy", "bob", "di"]
  })
}

test "--keep spares an account, and --lifetime sets how far apart two runs must be" {
  with_servers(() => {
    _ = next_hour()
    expect next_hour("--keep root --keep CY eng").log
      .has("held back cy: absent, but named by --keep")
    _ = next_hour("--lifetime 150m eng")
    expect enabled_users().has("cy")
    expect next_hour("--lifetime 150m eng").log.has("disabled cy")
  })
}

test "two runs have to be ten minutes apart by default" {
  with_servers(() => {
    (pause, is_disabled) = each((9m + 58s, false), (10m, true))
    _ = next_hour()
    wait(pause)
    expect run_now().exit_code == 0
    expect enabled_users().has("cy") == not is_disabled
  })
}

test "a run just after a slow one holds the account back" {
  with_servers(() => {
    Peers.groups["eng"] = Members { users: ["ann"] }
    set_peer_behavior("directory", Behavior { delay: 2.7s })
    expect next_hour("--lifetime 3s eng").exit_code == 0

    set_peer_behavior("directory", Behavior {})
    wait(400ms)
    expect run_now("--lifetime 3s eng").log == [
      "held back cy: absent again, but less than a lifetime after the first time",
      "run finished",
    ]
  })
}

test "nothing changes while a server is down or the state is damaged" {
  with_servers(() => {
    match each("directory", "app", "absences", "stuck", "ledger") {
      "absences" => write_file("state/absences.json", "\{")
      "stuck" => write_file("state/stuck.json", "\{")
      "ledger" => write_file("state/disabled.json", "\{")
      peer => set_peer(peer, :status(503))
    }

    for _ in 0..3 {
      run = next_hour()
      expect run.exit_code == 3 and run.log[0].starts_with("run stopped with no account changed")
    }

    expect enabled_users() == ["ann", "cy"]
  })
}

test "a change that the app refuses is logged, and the exit code is 1" {
  with_servers(() => {
    _ = next_hour()
    set_peer_behavior("app", Behavior { path: "/accounts/id-cy", response: :status(403) })
    run = next_hour()
    expect run.exit_code == 1 and run.log[2].starts_with("failed to disable cy: ")
  })
}

test "a change that the app doesn't confirm is never logged as made" {
  with_servers(() => {
    _ = next_hour()
    Peers.groups["eng"].users.push("di")
    (status, outcomes) = each<(Int, List<Text>)>(
      (403, ["failed to disable cy", "failed to create di"]),
      (
        500,
        [
          "tried to disable cy, but the app didn't confirm it",
          "tried to create di, but the app didn't confirm it",
        ],
      ),
    )
    Peers.refusal = FakeResponse { status }
    run = next_hour()
    expect run.log.map(line => Text(line.cut(':').0)) == [
      "cycle",
      "about to disable cy",
      outcomes[0],
      "about to create di",
      outcomes[1],
      "run finished",
    ]
    expect run.exit_code == 1 and run.stderr.contains("has 2 failed or expired changes")
  })
}

test "an account that turns out to exist isn't logged as created, and isn't a failure" {
  with_servers(() => {
    Peers.refusal = FakeResponse { status: 409 }
    run = next_hour()
    expect run.exit_code == 0
      and run.log[2..] == [
        "about to create bob",
        "exists bob: the app says that it has this account already",
        "run finished",
      ]
  })
}

test "a directory that is slower than the lifetime stops the run" {
  with_servers(() => {
    set_peer_behavior("directory", Behavior { delay: 8s })
    run = next_hour("--lifetime 10s eng")
    expect run.exit_code == 3
      and run.stderr.contains("the group eng can't be expanded within the lifetime")
  })
}

test "a request gets 30 s, and is tried three times" {
  with_servers(() => {
    (delay, exit_code, requests) = each((29s, 0, 1), (31s, 3, 3))
    set_peer_behavior("app", Behavior { delay })
    since = checkpoint()
    expect next_hour().exit_code == exit_code
    expect since.outgoing_calls("GET /accounts").size == requests
  })
}

test "expansion finishes even if a group's pages never end" {
  with_servers(() => {
    Peers.endless_server = "directory"
    run = next_hour("--lifetime 10s eng")
    expect run.exit_code == 3
      and run.stderr.contains("the group eng can't be expanded within the lifetime")
  })
}

test "an empty cursor ends either server's list" {
  with_servers(() => {
    Peers.groups["eng"] = Members { users: ["ann", "bob"] }
    Peers.accounts = [account_of("ann")]
    Peers.cursors = Map.of_pairs([("directory", ""), ("app", "")])
    since = checkpoint()
    run = next_hour()
    expect run.exit_code == 0
    expect run.log == ["about to create bob", "created bob", "run finished"]
    expect since.outgoing_calls("GET /members").size == 1
    expect since.outgoing_calls("GET /accounts").size == 1
  })
}

test "any other cursor that comes twice stops the run" {
  with_servers(() => {
    Peers.cursors[each("directory", "app")] = each("a", " ")
    run = next_hour()
    expect run.exit_code == 3 and run.stderr.contains("its pages go round in a circle")
    expect enabled_users() == ["ann", "cy"]
  })
}

test "a list of accounts that never ends doesn't keep later runs out" {
  with_servers(() => {
    Peers.endless_server = "app"
    run = start_command("--state state --lifetime 10s eng")
    expect run.wait_for_exit(11s) == 3
    expect run.stderr().contains("can't list the app's accounts: it took longer than the lifetime")

    Peers.endless_server = none
    expect next_hour().exit_code == 0
  })
}

// It gets one lifetime for the accounts, and another for its group and the changes that rest on it.
test "however a server holds it up, a run of one group ends within two lifetimes" {
  with_servers(() => {
    _ = next_hour()
    Peers.groups["eng"].users.push("di")
    (server, path) = each(("directory", "/"), ("app", "/"), ("app", "/accounts/id-cy"))
    match each("pages", "silence", "trickle", "busy", "changes") {
      "pages" => Peers.endless_server = server
      "silence" => set_peer_behavior(server, Behavior { path, response: :stall })
      "trickle" => set_peer_behavior(server, Behavior { path, send_duration: 1h })
      "busy" => set_peer_behavior(server, Behavior {
        path,
        response: :status(429),
        headers: [("retry-after", "25")],
      })
      else => Peers.refusal = FakeResponse { status: 503, delay_ms: 25_000 }
    }

    wait(1h)
    expect start_command("--state state --lifetime 10s eng").wait_for_exit(20s) is not none
  })
}

test "a change isn't sent again after the lifetime" {
  with_servers(() => {
    _ = next_hour()
    set_peer_behavior("app", Behavior {
      path: "/accounts/id-cy",
      response: :status(503),
      delay: 6s,
    })

    since = checkpoint()
    expect next_hour("--lifetime 10s eng").exit_code == 1
    expect since.outgoing_calls("PATCH").size == 2
  })
}

test "a creation isn't sent again after the lifetime" {
  with_servers(() => {
    Peers.refusal = FakeResponse { status: 503, delay_ms: 6000 }
    since = checkpoint()
    expect next_hour("--lifetime 10s eng").exit_code == 1
    expect since.outgoing_calls("POST").size == 2
  })
}

test "a misspelled group costs nobody their account" {
  with_servers(() => {
    for _ in 0..3 {
      expect next_hour("egn").log
        == ["run stopped with no account changed: the directory has no group egn"]
    }

    expect enabled_users() == ["ann", "cy"]
  })
}

test "a chosen group has to exist, even if it was met as a subgroup first" {
  with_servers(() => {
    Peers.groups["eng"] = Members { users: ["ann"], groups: ["nope"] }
    run = next_hour("eng nope")
    expect run.exit_code == 3
      and run.log == [
        "missing subgroup nope: taken as empty",
        "run stopped with no account changed: the directory has no group nope",
      ]
  })
}

test "a missing subgroup's people are held back, then disabled, and enabled when it's back" {
  with_servers(() => {
    set_up(eng: ["ann"], accounts: ["ann", "bob"])
    Peers.groups["eng"].groups = ["ops"]
    _ = Peers.groups.swap_remove("ops")
    missing = "missing subgroup ops: taken as empty"
    expect_log(next_hour(), 0, [missing, held_first("bob")])
    expect_log(next_hour(), 0, [missing, "disabled bob"])

    Peers.groups["ops"] = Members { users: ["bob"] }
    expect_log(next_hour(), 0, ["enabled bob"])
  })
}

test "a wrong command line or setting is refused before any call" {
  with_servers(() => {
    since = checkpoint()
    expect run_command("--state state").exit_code == 2
    expect run_command("eng").exit_code == 2
    expect run_command("--state state --lifetime 0s eng").exit_code == 2
    expect run_command("APP_TOKEN= --state state eng").exit_code == 2
    expect run_command("DIRECTORY_URL= --state state eng").exit_code == 2
    expect since.outgoing_calls("GET").is_empty()
  })
}

test "a refused command line names what is wrong, and prints no log" {
  scenarios.run(main, autostart: false, () => {
    (arguments, named) = each(
      ("--state state --lifetime 3s eng", "DIRECTORY_URL"),
      ("--state state --lifetime 0s eng", "--lifetime"),
      ("--lifetime 3s eng", "--state"),
      ("--state state --lifetime 3s", "GROUP"),
      ("--state state --max-disable 101% eng", "--max-disable"),
      ("--state state --max-disable 2.5% eng", "--max-disable"),
      ("--state state --max-disable ten eng", "--max-disable"),
      ("--state state --max-disable -1 eng", "--max-disable"),
      ("--state state --max-disable 0 --enable-within 0s eng", "DIRECTORY_URL"),
      ("--state state --max-disable 100% --enable-within 10d eng", "DIRECTORY_URL"),
      ("--state state --enable-within 7 eng", "--enable-within"),
      ("--state state --enable-within -1d eng", "--enable-within"),
      ("--state state --dry-run eng", "DIRECTORY_URL"),
      (
        "--dry-run --state state --lifetime 5m --keep admin --max-disable 25% --enable-within 10d eng sales",
        "DIRECTORY_URL",
      ),
      ("--state state --dry-run", "GROUP"),
      ("--dry-run eng", "--state"),
      ("--state state --dry-run --max-disable 101% eng", "--max-disable"),
      ("--state state --keep YILMAZ --keep İpek eng", "DIRECTORY_URL"),
      ("--state state --dry-run --keep Işık --keep ışık mühendislik", "DIRECTORY_URL"),
      ("--state state --lifetime 1m t0 t1 t2 helpdesk staff t0", "DIRECTORY_URL"),
      ("--state state --keep Yılmaz", "GROUP"),
      ("--state state --lifetime soon --dry-run eng", "--lifetime"),
      ("--state state --dryrun eng", "--dry-run"),
      ("--state state --dry-run=false eng", "--dry-run"),
      ("--state state eng --keep", "--keep"),
      ("--state state --max-disable=-1 eng", "--max-disable"),
      ("--state state --lifetime 10 eng", "--lifetime"),
      ("--state '' eng", "--state"),
      ("eng support --state state --lifetime 1h30m --max-disable 0%", "DIRECTORY_URL"),
    )
    run = run_command(arguments)
    expect run.exit_code == 2 and run.stdout == "" and run.stderr.contains(named)
  })
}

// ## Stuck changes

fn set_up(eng: List<Text>, accounts: List<Text>, hanging: List<Text> = []) {
  Peers.groups["eng"] = Members { users: eng }
  Peers.accounts = accounts.map(user => account_of(user))
  Peers.hanging_users = hanging
}

fn held_first(user: Str) -> Text { "held back {user}: absent for the first time" }

fn held_expired(user: Str) -> Text { "held back {user}: the directory's answers expired first" }

// After these two runs, the disabling of bob is stuck, and cy and di are waiting.
fn get_stuck_on_bob() {
  set_up(eng: ["ann"], accounts: ["ann", "bob", "cy"], hanging: ["bob"])
  expect_log(short_run(), 0, [held_first("bob"), held_first("cy")])
  Peers.groups["eng"].users.push("di")
  expect_log(short_run(), 1, ["tried to disable bob", held_expired("cy"), held_expired("di")])
}

test "a stuck disabling is tried after the other changes" {
  with_servers(() => {
    get_stuck_on_bob()
    expect_log(short_run(), 1, ["disabled cy", "created di", "tried to disable bob"])
    expect enabled_users() == ["ann", "bob", "di"]
  })
}

test "stuck changes take turns" {
  with_servers(() => {
    set_up(eng: ["ann"], accounts: ["ann", "bob", "bea", "cy"], hanging: ["bob", "bea"])
    expect_log(short_run(), 0, [held_first("bob"), held_first("bea"), held_first("cy")])
    Peers.groups["eng"].users.push("di")
    (bob, bea, cy, di) =
      (held_expired("bob"), held_expired("bea"), held_expired("cy"), held_expired("di"))
    expect_log(short_run(), 1, ["tried to disable bob", bea, cy, di])
    expect_log(short_run(), 1, ["tried to disable bea", cy, di, bob])
    expect_log(short_run(), 1, ["disabled cy", "created di", "tried to disable bob", bea])

    Peers.hanging_users = ["bob"]
    expect_log(short_run(), 1, ["disabled bea", "tried to disable bob"])
  })
}

test "a stuck creation is tried after the other changes, and only while its user is in a group" {
  with_servers(() => {
    set_up(eng: ["ann", "bob", "cy"], accounts: ["ann"], hanging: ["bob"])
    expect_log(short_run(), 1, ["tried to create bob", held_expired("cy")])
    if each(false, true) {
      Peers.groups["eng"].users = ["ann", "cy"]
      expect_log(short_run(), 0, ["created cy"])
    } else {
      expect_log(short_run(), 1, ["created cy", "tried to create bob"])
    }
  })
}

test "a stuck disabling is dropped when its user is back, and needs two new absences" {
  with_servers(() => {
    get_stuck_on_bob()
    Peers.groups["eng"].users.push("bob")
    expect_log(short_run(), 0, ["disabled cy", "created di"])

    Peers.groups["eng"].users = ["ann", "di"]
    expect_log(short_run(), 0, [held_first("bob")])
  })
}

test "seven stuck changes don't keep the others waiting with the default lifetime" {
  with_servers(() => {
    hanging = List.filled_by(7, at => Text("user{at}"))
    set_up(eng: ["ann"], accounts: hanging + ["cy", "ann"], hanging)
    expect next_hour().exit_code == 0
    Peers.groups["eng"].users.push("di")
    expect next_hour().log.has(held_expired("cy"))
    expect next_hour().exit_code == 1 and enabled_users() == hanging + ["ann", "di"]
  })
}

test "a run that has sent changes and can't save what is stuck says so, and exits with 1" {
  with_servers(() => {
    set_up(eng: ["ann", "bob"], accounts: [], hanging: each<List<Text>>([], ["bob"]))
    set_peer_behavior("directory", Behavior { delay: 1s })
    run = start_command("--state state --lifetime 3s eng")
    wait(500ms)
    main_host().edit_disk(disk => disk.denied.push("state/stuck.json"))
    expect run.wait_for_exit(10s) == 1 and enabled_users().has("ann")
    expect run.stderr().contains("provisioner: can't save which changes are stuck: ")
    expect run.stdout()
      .contains("run stopped after its changes: can't save which changes are stuck")
  })
}

test "a log whose reader has gone stops the run with 1, and what is stuck is still saved" {
  with_servers(() => {
    set_up(eng: ["bob", "cy"], accounts: [], hanging: ["bob"])
    run = start_command("--state state --lifetime 3s eng")
    wait(1s)
    run.close_output()
    expect run.wait_for_exit(10s) == 1 and run.stderr().contains("the log can't be written")
    expect_log(short_run(), 1, ["created cy", "tried to create bob"])
  })
}

// ## The limit on disablings

fn numbered(prefix: Str, count: Size) -> List<Text> {
  List.filled_by(count, at => Text("{prefix}{at}"))
}

fn held_over(user: Str) -> Text { "held back {user}: over the limit on disablings" }

fn too_many(due: Int, limit: Int) -> Text {
  "too many disablings: {due} are due, and the limit is {limit}"
}

test "a sync that lasts over two runs costs nobody their account" {
  with_servers(() => {
    everyone = numbered("user", 2000)
    missing = everyone[100..]
    set_up(eng: copy everyone[..100], accounts: everyone)
    expect_log(next_hour(), 0, missing.map(user => held_first(user)))
    second = next_hour()
    expect_log(second, 4, [too_many(1900, 200)] + missing.map(user => held_over(user)))
    expect second.stderr == "provisioner: the limit held back 1900 of the disablings\n"

    Peers.groups["eng"].users = everyone
    expect_log(next_hour(), 0, [])
    expect enabled_users() == everyone
  })
}

test "a run with a higher limit can follow at once" {
  with_servers(() => {
    set_up(eng: ["ann"], accounts: ["ann", "bob", "cy"])
    _ = next_hour()
    held = [held_over("bob"), held_over("cy")]
    expect_log(next_hour("--max-disable 0 eng"), 4, [too_many(2, 0)] + held)
    expect_log(run_now("--max-disable 1 eng"), 4, [too_many(2, 1)] + held)
    expect_log(run_now("--max-disable 2 eng"), 0, ["disabled bob", "disabled cy"])
  })
}

test "a percentage is of the enabled accounts, and only the accounts that are due count" {
  with_servers(() => {
    due = numbered("due", each(4, 5))
    staying = numbered("user", 17 - due.size)
    set_up(eng: staying + ["new"], accounts: due + ["new", "root"] + staying)
    for user in numbered("gone", 5) {
      Peers.accounts.push(Account { ..account_of(user), is_enabled: false })
    }

    _ = next_hour()
    Peers.groups["eng"].users = staying + ["di"]
    run = next_hour("--max-disable 25% --keep root eng")
    others = [held_first("new"), "held back root: absent, but named by --keep", "created di"]
    if due.size == 4 {
      expect_log(run, 0, due.map(user => Text("disabled {user}")) + others)
    } else {
      expect_log(run, 4, [too_many(5, 4)] + due.map(user => held_over(user)) + others)
    }
  })
}

test "a small app may disable ten accounts by default" {
  with_servers(() => {
    (due, exit_code, left) = each((10, 0, 0), (11, 4, 11))
    set_up(eng: [], accounts: numbered("user", due))
    _ = next_hour()
    expect next_hour().exit_code == exit_code and enabled_users().size == left
  })
}

// After this, the disablings of bob and bea are stuck in that order, and cy is absent once.
fn get_stuck_on_two() {
  set_up(eng: ["ann", "cy", "di", "ed"], accounts: ["ann", "bob", "bea", "cy", "di", "ed"])
  Peers.refused_users = ["bob", "bea"]
  _ = next_hour()
  Peers.groups["eng"].users = ["ann", "di", "ed"]
  expect_log(next_hour("--max-disable 2 eng"), 1, [
    "failed to disable bob",
    "failed to disable bea",
    held_first("cy"),
  ])
}

test "stuck disablings aren't counted, and take turns at what is left of the limit" {
  with_servers(() => {
    get_stuck_on_two()
    expect_log(next_hour("--max-disable 2 eng"), 4, [
      "disabled cy",
      "failed to disable bob",
      held_over("bea"),
    ])
    expect_log(next_hour("--max-disable 2 eng"), 1, [
      "failed to disable bea",
      "failed to disable bob",
    ])
  })
}

test "when too many are due, no stuck disabling is sent either" {
  with_servers(() => {
    get_stuck_on_two()
    Peers.groups["eng"].users = ["ann"]
    _ = next_hour("--keep cy eng")
    held = ["cy", "di", "ed", "bob", "bea"].map(user => held_over(user))
    expect_log(next_hour("--max-disable 2 eng"), 4, [too_many(3, 2)] + held)
  })
}

test "retries don't count toward the limit" {
  with_servers(() => {
    get_stuck_on_two()
    Peers.refusal = FakeResponse { status: 503 }
    since = checkpoint()
    expect next_hour("--max-disable 3 eng").exit_code == 1
    expect since.outgoing_calls("PATCH").size == 9
  })
}

// ## Enabling

fn held_disabled(user: Str) -> Text {
  "held back {user}: entitled, but the account is disabled, so enable it by hand"
}

fn set_by_hand(user: Str, is_enabled: Bool) {
  edit account = Peers.accounts.first_where(each => each.user == user) else panic("no such user")
  account.is_enabled = is_enabled
}

// After these two runs the program has disabled these users' accounts, and only ann is in eng.
fn have_disabled(users: List<Text>) {
  set_up(eng: ["ann"], accounts: ["ann"] + users)
  _ = next_hour()
  expect_log(next_hour(), 0, users.map(user => Text("disabled {user}")))
}

test "a mass disabling needs a limit that covers it, and is undone when everyone is back" {
  set_time_limit(120s)
  with_servers(() => {
    everyone = numbered("user", 2000)
    missing = everyone[100..]
    set_up(eng: copy everyone[..100], accounts: everyone)
    expect next_hour().exit_code == 0 and next_hour().exit_code == 4
    expect run_now("--max-disable 1899 eng").exit_code == 4
    expect enabled_users() == everyone
    run = run_now("--max-disable 1900 eng")
    expect_log(run, 0, missing.map(user => Text("disabled {user}")))

    Peers.groups["eng"].users = everyone
    expect_log(next_hour(), 0, missing.map(user => Text("enabled {user}")))
    expect enabled_users() == everyone
  })
}

test "only an account whose disabling the app confirmed is enabled, and only once" {
  with_servers(() => {
    set_up(eng: ["ann"], accounts: ["ann", "bob", "cy", "ed"], hanging: ["ed"])
    set_by_hand("cy", is_enabled: false)
    _ = next_hour()
    expect_log(short_run(), 1, ["disabled bob", "tried to disable ed"])
    set_by_hand("ed", is_enabled: false)  // The disabling took effect after all.

    Peers.groups["eng"].users = ["ann", "bob", "cy", "ed"]
    expect_log(next_hour(), 0, [held_disabled("cy"), held_disabled("ed"), "enabled bob"])
    set_by_hand("bob", is_enabled: false)
    expect_log(next_hour(), 0, ["bob", "cy", "ed"].map(user => held_disabled(user)))
  })
}

test "a run that can't read the directory only forgets an account that it finds changed" {
  with_servers(() => {
    (was_enabled_by_hand, line) =
      each<(Bool, Text)>((false, "enabled bob"), (true, held_disabled("bob")))
    have_disabled(["bob"])
    set_by_hand("bob", is_enabled: was_enabled_by_hand)
    set_peer_behavior("directory", Behavior { response: :status(503) })
    expect next_hour().exit_code == 3

    set_peer_behavior("directory", Behavior {})
    set_by_hand("bob", is_enabled: false)
    Peers.groups["eng"].users.push("bob")
    expect_log(next_hour(), 0, [line])
  })
}

test "an account that was disabled 8 days ago needs a longer --enable-within, and the same user" {
  with_servers(() => {
    have_disabled(["bob"])
    wait(8 * 24h)
    Peers.groups["eng"].users.push("bob")
    expect_log(next_hour(), 0, [held_disabled("bob")])
    if each(false, true) {
      Peers.accounts[1].user = "di"
      Peers.groups["eng"].users.push("di")
      expect_log(next_hour("--enable-within 10d eng"), 0, [held_disabled("di"), "created bob"])
    } else {
      expect_log(next_hour("--enable-within 10d eng"), 0, ["enabled bob"])
    }
  })
}

test "--enable-within 0s turns enabling off, and forgets nothing" {
  with_servers(() => {
    have_disabled(["bob"])
    Peers.groups["eng"].users.push("bob")
    expect_log(run_now("--enable-within 0s eng"), 0, [held_disabled("bob")])
    expect_log(next_hour("--max-disable 0 eng"), 0, ["enabled bob"])
  })
}

test "an enabling that the app refuses gets stuck" {
  with_servers(() => {
    have_disabled(["bob"])
    Peers.groups["eng"].users.push("bob")
    Peers.refused_users = ["bob"]
    run = next_hour()
    expect_log(run, 1, ["failed to enable bob"])
    expect run.log[1].contains("403")

    Peers.groups["eng"].users.push("di")
    Peers.refused_users = []
    expect_log(next_hour(), 0, ["created di", "enabled bob"])
  })
}

test "a state folder from before enabling keeps its counts and stuck changes, and enables nobody" {
  with_servers(() => {
    set_up(eng: ["ed"], accounts: ["bob", "cy", "ed"])
    set_by_hand("ed", is_enabled: false)
    write_file(
      "state/absences.json",
      `{"stet_version":3,"absences":{"id-bob":{"user":"bob","since":"2027-01-01T08:00:00.000Z"},`
        + `"id-cy":{"user":"cy","since":"2027-01-01T08:00:00.000Z"}}}`,
    )
    write_file("state/stuck.json", `{"changes":[{"disable":["id-bob","bob"]}]}`)
    expect_log(next_hour(), 0, ["disabled cy", held_disabled("ed"), "disabled bob"])
  })
}

test "a killed run forgets an account that it has enabled, and keeps those that weren't due" {
  with_servers(() => {
    have_disabled(["old"])
    wait(200h)
    Peers.accounts.extend(["bob", "cy", "di"].map(user => account_of(user)))
    for _ in 0..2 { _ = next_hour() }

    Peers.groups["eng"].users = ["ann", "old", "bob", "cy"]
    Peers.hanging_users = ["cy"]
    run = start_command("--state state eng")
    wait(1s)
    run.signal(:kill)
    expect run.wait_for_exit(1s) is not none and run.stdout().contains("enabled bob")

    set_by_hand("bob", is_enabled: false)
    Peers.groups["eng"].users = ["ann", "old", "bob", "di"]
    expect_log(next_hour("--enable-within 10d eng"), 0, [
      held_disabled("bob"),
      "enabled old",
      "enabled di",
    ])
  })
}

test "a run that can't save what it disabled says so, and exits with 1" {
  with_servers(() => {
    (denied, unsaved) = each<(List<Text>, Text)>(
      (["state/disabled.json"], "which accounts it may enable"),
      (
        ["state/disabled.json", "state/stuck.json"],
        "which changes are stuck, or which accounts it may enable",
      ),
    )
    _ = next_hour()
    wait(1h)
    set_peer_behavior("directory", Behavior { delay: 1s })
    run = start_command("--state state eng")
    wait(500ms)
    main_host().edit_disk(disk => disk.denied.extend(denied))
    expect run.wait_for_exit(10s) == 1 and enabled_users() == ["ann", "bob"]
    expect run.stderr().contains("provisioner: can't save {unsaved}: ")
    expect run.stdout().contains("run stopped after its changes: can't save {unsaved}: ")
  })
}

// ## Dry runs

test "a dry run logs what the real run after it does" {
  with_servers(() => {
    set_up(eng: ["ann", "bob", "cy"], accounts: ["ann", "bob", "cy", "ed"])
    for _ in 0..2 { _ = next_hour() }
    wait(22h)
    Peers.groups["eng"].users = ["ann", "cy"]
    expect_log(next_hour(), 0, [held_first("bob")])

    wait(1h)
    Peers.groups["eng"].users = ["ann", "di", "ed"]
    expect_log(dry_run_now(), 0, [
      "would disable bob",
      held_first("cy"),
      "would enable ed",
      "would create di",
    ])
    expect_log(run_now(), 0, ["disabled bob", held_first("cy"), "enabled ed", "created di"])
  })
}

test "a dry run logs stuck changes of each kind in the order in which a real run makes them" {
  with_servers(() => {
    have_disabled(["ed"])
    Peers.accounts.push(account_of("bob"))
    expect_log(next_hour(), 0, [held_first("bob")])

    Peers.groups["eng"].users = ["ann", "ed", "di"]
    Peers.refusal = FakeResponse { status: 403 }
    expect_log(next_hour(), 1, [
      "failed to disable bob",
      "failed to enable ed",
      "failed to create di",
    ])

    Peers.refusal = none
    wait(1h)
    expect_log(dry_run_now(), 0, ["would disable bob", "would enable ed", "would create di"])
    expect_log(next_hour(), 0, ["disabled bob", "enabled ed", "created di"])
  })
}

test "a dry run names a damaged file, asks the servers nothing and leaves the file as it is" {
  with_servers(() => {
    (name, loss, line) = each<(Text, Text, Text)>(
      ("absences.json", "start the count again", held_first("bob")),
      ("stuck.json", "forget which changes are stuck", "disabled bob"),
      ("disabled.json", "forget which accounts may be enabled", "disabled bob"),
    )
    set_up(eng: ["ann"], accounts: ["ann", "bob"])
    expect_log(next_hour(), 0, [held_first("bob")])
    write_file("state/{name}", "\{")

    wait(1h)
    since = checkpoint()
    run = dry_run_now()
    expect run.exit_code == 3
    expect run.log[0].starts_with(stopped("{name} is damaged, so remove it to {loss}: "))
    expect since.outgoing_calls("GET").is_empty() and read_file("state/{name}") == "\{"

    main_host().edit_disk(disk => _ = disk.files.swap_remove("state/{name}"))
    expect_log(next_hour(), 0, [line])
  })
}

test "a dry run starts nobody's count" {
  with_servers(() => {
    set_up(eng: ["ann"], accounts: ["ann", "bob"])
    for _ in 0..2 {
      wait(1h)
      expect_log(dry_run_now(), 0, [held_first("bob")])
    }

    expect_log(next_hour(), 0, [held_first("bob")])
    expect_log(next_hour(), 0, ["disabled bob"])
  })
}

test "an absence keeps its date through dry runs" {
  with_servers(() => {
    set_up(eng: ["ann"], accounts: ["ann", "bob"])
    _ = next_hour()
    wait(5m)
    expect_log(dry_run_now(), 0, [
      "held back bob: absent again, but less than a lifetime after the first time",
    ])
    wait(50m)
    expect_log(dry_run_now(), 0, ["would disable bob"])
    wait(5m)
    expect_log(run_now(), 0, ["disabled bob"])
  })
}

test "a dry run can try a higher limit" {
  set_time_limit(120s)
  with_servers(() => {
    everyone = numbered("user", 2000)
    missing = everyone[100..]
    set_up(eng: copy everyone[..100], accounts: everyone)
    _ = next_hour()
    wait(1h)
    expect_log(dry_run_now(), 4, [too_many(1900, 200)] + missing.map(user => held_over(user)))
    expect_log(
      dry_run_now("--max-disable 1900 eng"),
      0,
      missing.map(user => Text("would disable {user}")),
    )
    run = run_now("--max-disable 1900 eng")
    expect_log(run, 0, missing.map(user => Text("disabled {user}")))
  })
}

test "a dry run counts each disabling toward the limit, and stuck ones don't take turns in it" {
  with_servers(() => {
    get_stuck_on_two()
    wait(1h)
    for _ in 0..2 {
      expect_log(dry_run_now("--max-disable 2 eng"), 4, [
        "would disable cy",
        "would disable bob",
        held_over("bea"),
      ])
    }

    expect_log(run_now("--max-disable 2 eng"), 4, [
      "disabled cy",
      "failed to disable bob",
      held_over("bea"),
    ])
  })
}

test "a dry run for other groups starts no count, and leaves a change stuck" {
  with_servers(() => {
    set_up(eng: ["ann", "bob", "di"], accounts: ["ann", "bob"])
    Peers.refused_users = ["di"]
    expect_log(next_hour(), 1, ["failed to create di"])
    Peers.groups["sales"] = Members { users: ["flo"] }
    expect_log(dry_run_now("sales"), 0, [held_first("ann"), held_first("bob"), "would create flo"])

    Peers.groups["eng"].users = ["bob", "di", "gus"]
    expect_log(next_hour(), 1, [held_first("ann"), "created gus", "failed to create di"])
  })
}

test "a dry run that can't read a group exits with 3, and every count goes on" {
  with_servers(() => {
    _ = next_hour()
    expect_log(dry_run_now("nope"), 3, [stopped("the directory has no group nope")])
    expect next_hour().log.has("disabled cy")
  })
}

test "a dry run goes by the other options, and logs cycles and missing subgroups" {
  with_servers(() => {
    have_disabled(["ed"])
    Peers.accounts.extend([account_of("bob"), account_of("root")])
    _ = next_hour()
    wait(1h)
    Peers.groups["eng"] = Members { users: ["ann", "ed"], groups: ["eng", "gone"] }
    expect_log(dry_run_now("--lifetime 2h --keep root --enable-within 1h eng"), 0, [
      "cycle: eng",
      "missing subgroup gone: taken as empty",
      held_disabled("ed"),
      "held back bob: absent again, but less than a lifetime after the first time",
      "held back root: absent, but named by --keep",
    ])
  })
}

test "a dry run holds back what rests on expired answers, and exits with 1" {
  with_servers(() => {
    have_disabled(["ed"])
    Peers.groups["eng"].users = ["ed", "di"]
    Peers.groups["sales"] = Members { users: ["flo"] }
    set_peer_behavior("directory", Behavior { delay: 2s })
    held = ["ann", "ed", "di"].map(user => held_expired(user))
    expect_log(dry_run_now("--lifetime 3s eng sales"), 1, held + ["would create flo"])
  })
}

test "a dry run exits with 3 while another run is going" {
  with_servers(() => {
    set_peer_behavior("directory", Behavior { delay: 5s })
    other = start_command(each("--state state eng", "--state state --dry-run eng"))
    wait(1s)
    expect_log(dry_run_now(), 3, [stopped("another run is using the state folder")])
    expect other.wait_for_exit(1m) == 0
  })
}

test "an account that a dry run lists as enabled is no longer the program's to enable" {
  with_servers(() => {
    have_disabled(["bob", "cy"])
    Peers.groups["eng"].users = ["ann", "bob", "cy"]
    set_by_hand("bob", is_enabled: true)
    expect_log(dry_run_now(), 0, ["would enable cy"])

    set_by_hand("bob", is_enabled: false)
    expect_log(next_hour(), 0, [held_disabled("bob"), "enabled cy"])
  })
}

// After this, bob and cy have been absent once, and bob is back.
fn miss_two_and_get_bob_back() {
  set_up(eng: ["ann"], accounts: ["ann", "bob", "cy"])
  expect_log(next_hour(), 0, [held_first("bob"), held_first("cy")])
  wait(30m)
  Peers.groups["eng"].users.push(" BOB")
}

test "a dry run that finds someone ends their absence and no other, even if it then stops" {
  with_servers(() => {
    miss_two_and_get_bob_back()
    if each(false, true) {
      expect_log(dry_run_now("eng nope"), 3, [stopped("the directory has no group nope")])
    } else {
      expect_log(dry_run_now(), 0, ["would disable cy"])
    }

    Peers.groups["eng"].users = ["ann"]
    expect_log(run_now(), 0, [held_first("bob"), "disabled cy"])
  })
}

test "a killed dry run only starts the counts again if it has found an absent person" {
  with_servers(() => {
    miss_two_and_get_bob_back()
    Peers.groups["sales"] = Members { users: ["ann"] }
    (groups, lines) = each<(Text, List<Text>)>(
      ("eng sales", [held_first("bob"), held_first("cy")]),
      ("sales eng", ["disabled bob", "disabled cy"]),
    )
    set_peer_behavior("directory", Behavior { delay: 2s })
    run = start_command("--state state --dry-run {groups}")
    wait(3s)
    run.signal(:kill)
    expect run.wait_for_exit(1s) is not none

    Peers.groups["eng"].users = ["ann"]
    expect_log(next_hour(), 0, lines)
  })
}

test "a dry run ends the absence of someone on a first page, if the second can't be read" {
  with_servers(() => {
    miss_two_and_get_bob_back()
    second_page = each(
      FakeResponse { status: 503 },
      FakeResponse { status: 404 },
      FakeResponse { body: `{"users": [` },
      page_of([], next: 1),
    )
    Peers.pages["eng"] = [page_of(["ann", "bob"], next: 1), second_page]
    expect dry_run_now().exit_code == 3

    Peers.pages["eng"] = [page_of(["ann"])]
    expect_log(next_hour(), 0, [held_first("bob"), "disabled cy"])
  })
}

test "a dry run that is killed while it waits for a page has ended the absences that it found" {
  with_servers(() => {
    miss_two_and_get_bob_back()
    Peers.pages["eng"] = [page_of(["ann", "bob"], next: 1), no_response()]
    run = start_command("--state state --dry-run eng")
    wait(3s)
    run.signal(:kill)
    expect run.wait_for_exit(1s) is not none

    Peers.pages["eng"] = [page_of(["ann"])]
    expect_log(next_hour(), 0, [held_first("bob"), held_first("cy")])
  })
}

// What is wrong with the page that lists bob, and what comes after it.
type Flaw = admits_partial | lacks_groups | bad_cursor
type Sequel = last_page | down | missing | broken | same_cursor | silence | kill
type PagesBefore = Int where 0 <= it <= 2

data Sighting {
  is_dry_run: Bool,
  is_in_subgroup: Bool,
  pages_before: PagesBefore,
  flaw: Flaw?,
  sequel: Sequel,
}

fn Sighting.pages(self) -> List<FakeResponse> {
  next = @pages_before + 1
  with_bob = match @flaw {
    none => page_of(["BOB"], next: next)
    some(:admits_partial) => FakeResponse { ..page_of(["BOB"], next: next), status: 206 }
    some(:lacks_groups) => FakeResponse { body: `{"users": ["BOB"]}` }
    some(:bad_cursor) => FakeResponse { body: `{"users": ["BOB"], "groups": [], "next": []}` }
  }

  after = match @sequel {
    :last_page => page_of([])
    :down => FakeResponse { status: 503 }
    :missing => FakeResponse { status: 404 }
    :broken => FakeResponse { body: "\{" }
    :same_cursor => page_of([], next: next)
    :silence | :kill => no_response()
  }

  List.filled_by(@pages_before, at => page_of(["ann"], next: at + 1)) + [with_bob, after]
}

test "nobody is disabled whom any page of any run listed between their absences" (
  sighting: Sighting,
) {
  with_servers(() => {
    miss_two_and_get_bob_back()
    Peers.groups["eng"] = Members { users: ["ann"], groups: ["ops"] }
    Peers.groups["ops"] = Members {}
    Peers.pages[if sighting.is_in_subgroup { "ops" } else { "eng" }] = sighting.pages()
    mode = if sighting.is_dry_run { "--dry-run eng" } else { "eng" }
    run = start_command("--state state --lifetime 20s {mode}")
    wait(10s)
    if sighting.sequel is :kill and run.exit_code() is none { run.signal(:kill) }
    expect run.wait_for_exit(1m) is not none

    Peers.pages = Map()
    log = next_hour().log
    expect log.has(held_first("bob"))
    if sighting.is_dry_run and sighting.sequel is not :kill { expect log.has("disabled cy") }
  })
}

// Gives a state file to the hourly runs' user, who keeps it private.
fn make_private(file: Path) {
  main_host().run_function(() => {
    file_details.chown(file, 1234, 5678)
    file_details.chmod(file, 0o600)
  })
}

fn is_private(file: Path) -> Bool {
  details = main_host().run_function(() => file_details.metadata(file, follow: true))
  details is some(found) and (found.user, found.group, found.mode) == (1234, 5678, 0o600)
}

test "a dry run that ends an absence keeps the file's owner, group and mode" {
  with_servers(() => {
    miss_two_and_get_bob_back()
    make_private("state/absences.json")
    (groups, exit_code) = each(("eng", 0), ("eng nope", 3))
    expect dry_run_now("{groups}").exit_code == exit_code
    expect is_private("state/absences.json")

    Peers.groups["eng"].users = ["ann"]
    expect_log(next_hour(), 0, [held_first("bob"), "disabled cy"])
  })
}

test "a dry run ends an absence even on a full disk" {
  with_servers(() => {
    miss_two_and_get_bob_back()
    main_host().edit_disk(disk => disk.free_bytes = 0)
    expect_log(dry_run_now(), 0, ["would disable cy"])

    main_host().edit_disk(disk => disk.free_bytes = 1 << 20)
    Peers.groups["eng"].users = ["ann"]
    expect_log(next_hour(), 0, [held_first("bob"), "disabled cy"])
  })
}

test "a dry run that can't end an absence says so, and exits with 3" {
  with_servers(() => {
    miss_two_and_get_bob_back()
    set_peer_behavior("directory", Behavior { delay: 1s })
    run = start_command("--state state --dry-run eng")
    wait(500ms)
    main_host().edit_disk(disk => disk.denied.push("state/absences.json"))
    expect run.wait_for_exit(10s) == 3 and run.stderr().contains("can't use the state folder")
    expect not run.stdout().contains("would")
  })
}

// ## Answers from a cache

fn aged(take response: FakeResponse, age: Str) -> FakeResponse {
  response.headers.push(("Age", age))
  response
}

// Makes a real run and a dry one, which both have to stop at an answer with this Age.
fn expect_too_old(arguments: Str, group: Str, age: Str, is_second_page: Bool = false) {
  page = if is_second_page { "page 2: " } else { "" }
  reason =
    "can't read the group {group}: {page}its answer's Age is {age} s, which is the lifetime or more"
  expect_log(run_now(arguments), 3, [stopped(reason)])
  expect_log(dry_run_now(arguments), 3, [stopped(reason)])
}

test "an answer that is a lifetime old can't be read, on whichever page" {
  with_servers(() => {
    set_up(eng: [], accounts: ["ann", "bob"])
    (age, at) = (each("7200", "600"), each(0, 1))
    var pages: List<FakeResponse> = [page_of(["ann"], next: 1), page_of(["di"])]
    pages[at] = aged(pages[at], age)
    Peers.pages["eng"] = pages
    expect_too_old("eng", "eng", age, is_second_page: at == 1)
  })
}

test "an Age that is under the lifetime, or isn't a whole number, is ignored" {
  with_servers(() => {
    set_up(eng: [], accounts: ["ann", "bob"])
    age = each("599", "0", "soon", "", "7200.5", "-7200", "+7200", "7200s")
    Peers.pages["eng"] = [aged(page_of(["ann", "di"]), age)]
    expect_log(next_hour(), 0, [held_first("bob"), "created di"])
  })
}

test "a subgroup's old 404 isn't taken as empty" {
  with_servers(() => {
    Peers.pages["ops"] = [aged(FakeResponse { status: 404 }, "7200")]
    expect_too_old("eng", "ops", "7200")
  })
}

type LifetimeMs = Int where 1000 <= it <= 3_000_000

table Status | code: Int {
  ok         | 200
  partial    | 206
  not_found  | 404
  gone       | 410
  broken     | 500
}

// One of the directory's answers, in a run that has a change of each kind to make.
data Cached {
  lifetime_ms: LifetimeMs,
  // How many seconds its Age is beyond the least that is too old. With none, it has 30 digits.
  excess: u32?,
  status: Status,
  is_subgroup: Bool,
  is_later_page: Bool,
  has_second_age: Bool,
}

test "no answer that is a lifetime old leads to a change or an absence" (cached: Cached) {
  with_servers(() => {
    have_disabled(["ed"])
    Peers.accounts.push(account_of("bob"))
    _ = next_hour()
    wait(1h)

    least = cached.lifetime_ms.ceil_div(1000)
    age = if cached.excess is some(excess) { "{least + excess}" } else { "9".repeat(30) }
    var old_page = FakeResponse { ..page_of(["di", "ed"]), status: cached.status.code }
    if cached.has_second_age { old_page = aged(old_page, "0") }
    var pages: List<FakeResponse> = if cached.is_later_page { [page_of([], next: 1)] } else { [] }
    pages.push(aged(old_page, age))

    group = if cached.is_subgroup { "ops" } else { "eng" }
    Peers.groups["eng"] = Members { users: ["di", "ed"], groups: ["ops"] }
    Peers.pages[group] = pages
    expect_too_old("--lifetime {cached.lifetime_ms}ms eng", group, age, cached.is_later_page)

    // A second younger, it counts, and nobody has been absent before.
    Peers.pages[group] = [aged(page_of(["di", "ed"]), "{least - 1}")]
    expect_log(next_hour("--lifetime {cached.lifetime_ms}ms eng"), 0, [
      held_first("ann"),
      held_first("bob"),
      "enabled ed",
      "created di",
    ])
  })
}

test "an old answer still ends the absence of someone that a dry run finds in it" {
  with_servers(() => {
    miss_two_and_get_bob_back()
    Peers.pages["eng"] = [aged(page_of(["ann", "bob"]), "600")]
    expect dry_run_now().exit_code == 3

    Peers.pages["eng"] = [page_of(["ann"])]
    expect_log(next_hour(), 0, [held_first("bob"), "disabled cy"])
  })
}

test "every request to the directory asks for no cached answer" {
  with_servers(() => {
    Peers.pages["ops"] = [page_of(["bob"], next: 1), FakeResponse { status: 503 }]
    since = checkpoint()
    expect next_hour().exit_code == 3
    expect since.outgoing_calls("GET /members").map(call => call.header("cache-control"))
      == List.filled(5, Text("no-cache"))
  })
}

// ## User names

test "Turkish names match in any case, and other accents tell names apart" {
  with_servers(() => {
    set_up(eng: ["YILMAZ", "Işık", "İpek", "ÇELİK", "jose"], accounts: [
      "Yılmaz", "ışık", "ipek", "Çelik", "josé",
    ])
    expect_log(next_hour(), 0, [held_first(`"josé"`), "created jose"])
    expect_log(next_hour(), 0, [`disabled "josé"`])
    expect enabled_users() == ["Yılmaz", "ışık", "ipek", "Çelik", "jose"]
  })
}

test "--keep spares a Turkish name in another case, and two spellings get one account" {
  with_servers(() => {
    set_up(eng: ["ann", "ışık", "IŞIK"], accounts: ["ann", "Yılmaz"])
    kept = `held back "Yılmaz": absent, but named by --keep`
    expect_log(next_hour("--keep YILMAZ eng"), 0, [kept, `created "ışık"`])
    expect_log(next_hour("--keep YILMAZ eng"), 0, [kept])
  })
}

test "two accounts of one person each count toward the limit, and both are enabled again" {
  with_servers(() => {
    set_up(eng: ["ann"], accounts: ["ann", "bob", "Bob"])
    expect_log(next_hour(), 0, [held_first("bob"), held_first("Bob")])
    held = [held_over("bob"), held_over("Bob")]
    expect_log(next_hour("--max-disable 1 eng"), 4, [too_many(2, 1)] + held)
    expect_log(next_hour("--max-disable 2 eng"), 0, ["disabled bob", "disabled Bob"])

    Peers.groups["eng"].users.push("BOB")
    expect_log(next_hour(), 0, ["enabled bob", "enabled Bob"])
  })
}

test "a state folder from when ı and İ were letters of their own keeps all that it has" {
  with_servers(() => {
    set_up(eng: ["İpek", "ışık", "ed", "di"], accounts: ["Yılmaz", "cy", "İpek"])
    set_by_hand("İpek", is_enabled: false)
    since = "2027-01-01T08:00:00.000Z"
    write_file(
      "state/absences.json",
      `{"stet_version":3,"absences":{"id-Yılmaz":{"user":"Yılmaz","since":"`
        + since
        + `"},`
        + `"id-cy":{"user":"cy","since":"`
        + since
        + `"}}}`,
    )
    write_file(
      "state/disabled.json",
      `{"accounts":{"id-İpek":{"user":"İpek","disabled_at":"` + since + `"}}}`,
    )
    write_file(
      "state/stuck.json",
      `{"changes":[{"create":"ışık"},{"enable":["id-İpek","i\u0307pek"]},{"create":"ed"},`
        + `{"disable":["id-Yılmaz","yılmaz"]}]}`,
    )
    expect_log(next_hour("--enable-within 400d eng"), 0, [
      "disabled cy",
      "created di",
      `created "ışık"`,
      `enabled "İpek"`,
      "created ed",
      `disabled "Yılmaz"`,
    ])
  })
}

test "a blank name in the directory gets no account" {
  with_servers(() => {
    set_up(eng: ["ann", "", "   ", "di"], accounts: ["ann"])
    expect_log(dry_run_now(), 0, ["would create di"])
    expect_log(next_hour(), 0, ["created di"])
    expect enabled_users() == ["ann", "di"]
  })
}

test "an account with a blank name is absent like any other" {
  with_servers(() => {
    set_up(eng: ["ann", "", "   "], accounts: ["ann", ""])
    expect_log(next_hour(), 0, [held_first(`""`)])
    expect_log(next_hour(), 0, [`disabled ""`])
  })
}

table Space   | text: Str {
  plain       | " "
  tab         | "\t"
  newline     | "\n"
  no_break    | "\u{a0}"
  ideographic | "\u{3000}"
}

fn blank(spaces: [Space]) -> Text { spaces.map(space => space.text).join("") }

test "a blank name never starts, keeps or restores an account, or ends an absence" (
  listed: List<Space>,
  in_app: List<Space>,
  is_in_subgroup: Bool,
) {
  with_servers(() => {
    set_up(eng: ["ann"], accounts: ["ann"])
    Peers.groups["eng"].groups = ["ops"]
    Peers.groups["ops"] = Members {}
    group = if is_in_subgroup { "ops" } else { "eng" }
    pages: List<FakeResponse> = [page_of(["ann"], next: 1), page_of([blank(listed)])]
    Peers.pages[group] = pages
    expect_log(next_hour(), 0, [])

    Peers.accounts.push(Account { id: "7", user: blank(in_app), is_enabled: true })
    expect next_hour().exit_code == 0
    for (status, exit_code) in [(206, 3), (200, 0)] {
      Peers.pages[group][1].status = status
      expect dry_run_now().exit_code == exit_code
    }

    for _ in 0..2 {
      expect next_hour().exit_code == 0 and enabled_users() == ["ann"]
    }
  })
}

// ## Failures of the machine and the network

test "whatever fails, a run that saw someone breaks their series of absences" {
  with_servers(() => {
    _ = next_hour()
    Peers.groups["ops"] = Members { users: ["bob", "cy"] }
    wait(1h)
    since = checkpoint()
    _ = simulate(() => run_command("--state state eng"))
    asked_directory = not since.outgoing_calls("GET /members").is_empty()

    // If that run failed before it asked, the runs on either side are consecutive observations.
    Peers.groups["ops"] = Members { users: ["bob"] }
    expect next_hour().exit_code == 0
    if asked_directory { expect enabled_users() == ["ann", "cy", "bob"] }
  })
}

test "whatever fails in a first run, nobody is disabled, and later runs finish the job" {
  with_servers(() => {
    _ = simulate(() => run_command("--state state eng"))
    wait(1h)
    expect enabled_users().has("ann") and enabled_users().has("cy")
    expect next_hour().exit_code == 0 and next_hour().exit_code == 0
    expect enabled_users() == ["ann", "bob"]
  })
}

test "whatever fails in a second run, the log is true to what the app did" {
  with_servers(() => {
    _ = next_hour()
    wait(1h)
    run = simulate(() => run_command("--state state eng"))
    wait(1h)
    is_disabled = not enabled_users().has("cy")
    if run.stdout.contains("disabled cy") { expect is_disabled }
    if run.stdout.contains("failed to disable cy") { expect not is_disabled }
    if is_disabled {
      expect run.stdout.contains("about to disable cy") and run.exit_code != 3
    }

    expect next_hour().exit_code == 0 and next_hour().exit_code == 0
    expect enabled_users() == ["ann", "bob"]
  })
}

test "whatever fails in a run with a stuck change, later runs make the others" {
  with_servers(() => {
    get_stuck_on_bob()
    wait(1h)
    _ = simulate(() => run_command("--state state --lifetime 3s eng"))
    for _ in 0..2 { expect next_hour("--lifetime 3s eng").exit_code <= 1 }
    expect enabled_users() == ["ann", "bob", "di"]
  })
}

test "whatever fails in a run that enables, an account disabled by hand afterward stays so" {
  with_servers(() => {
    have_disabled(["bob", "cy"])
    Peers.groups["eng"].users = ["ann", "bob"]
    wait(1h)
    run = simulate(() => run_command("--state state eng"))
    wait(1h)

    // A run that exits with 3 has forgotten nothing, and no run forgets an account that isn't due.
    set_by_hand("bob", is_enabled: false)
    Peers.groups["eng"].users = ["ann", "bob", "cy"]
    expect next_hour().exit_code == 0 and enabled_users().has("cy")
    if run.stdout.contains("enabled bob") { expect not enabled_users().has("bob") }
    if run.exit_code == 3 { expect enabled_users().has("bob") }
  })
}

test "runs that overlap count as one" {
  with_servers(() => {
    set_peer_behavior("directory", Behavior { delay: 5s })
    runs = simulate(only: [], () => tasks.map_index(3, _ => run_command("--state state eng")))
    expect runs.map(run => run.exit_code).sorted() == [0, 3, 3]
    expect runs.count(run => run.stderr.contains("another run is using the state folder")) == 2
    expect enabled_users() == ["ann", "cy", "bob"]
  })
}

test "whatever fails in a dry run that finds no absent person, the next run is as it would be" {
  with_servers(() => {
    have_disabled(["ed"])
    Peers.accounts.push(account_of("bob"))
    Peers.groups["eng"].users = ["ann", "di"]
    Peers.refused_users = ["di"]
    expect_log(next_hour(), 1, [held_first("bob"), "failed to create di"])

    Peers.groups["eng"].users = ["ann", "di", "ed", "gus"]
    Peers.refused_users = []
    wait(1h)
    since = checkpoint()
    _ = simulate(() => run_command("--state state --dry-run eng"))
    expect since.outgoing_calls("POST").is_empty() and since.outgoing_calls("PATCH").is_empty()
    expect_log(next_hour(), 0, ["disabled bob", "enabled ed", "created gus", "created di"])
  })
}

test "whatever fails in a dry run, it starts no count, and it saves before it logs a change" {
  with_servers(() => {
    miss_two_and_get_bob_back()
    Peers.groups["eng"].users = ["bob"]
    run = simulate(() => run_command("--state state --dry-run eng"))

    Peers.groups["eng"].users = []
    log = next_hour().log
    expect log.has(held_first("ann"))
    if run.stdout.contains("would disable cy") {
      expect log.has(held_first("bob")) and log.has("disabled cy")
    }
  })
}

test "a real run that begins during a dry run is kept out, and every count goes on" {
  with_servers(() => {
    _ = next_hour()
    wait(1h)
    set_peer_behavior("directory", Behavior { delay: 5s })
    dry = start_command("--state state --dry-run eng")
    wait(1s)
    expect run_now().exit_code == 3
    expect dry.wait_for_exit(1m) == 0
    expect run_now().log.has("disabled cy")
  })
}
