// Answers that a cache in front of the directory has held.
import server/scenarios { FakeResponse, Peers, checkpoint, wait }
import /src/directory { Members }
import /src/main { with_servers }
import ./harness { dry_run_now, expect_log, held_first, next_hour, run_now, stopped }
import ./servers { account_of, page_of, set_up, usual_servers }
import ./situations { have_disabled, miss_two_and_get_bob_back }

with scenarios, Peers = usual_servers()

fn aged(take response: FakeResponse, age: Str) -> FakeResponse {
  response.headers.push(("Age", age))
  response
}

// Makes a real run and a dry one, which both have to stop at an answer with this Age.
fn expect_too_old(arguments: Str, group: Str, age: Str, is_second_page: Bool = false) {
  page = if is_second_page { "page 2: " } else { "" }
  reason =
    "can't read the group {group}: {page}its answer's Age is {age} s, which is the lifetime or more"
  expect_log(run_now(arguments), 3, [stopped(reason)])
  expect_log(dry_run_now(arguments), 3, [stopped(reason)])
}

test "an answer that is a lifetime old can't be read, on whichever page" {
  with_servers(() => {
    set_up(eng: [], accounts: ["ann", "bob"])
    (age, at) = (each("7200", "600"), each(0, 1))
    var pages: List<FakeResponse> = [page_of(["ann"], next: 1), page_of(["di"])]
    pages[at] = aged(pages[at], age)
    Peers.pages["eng"] = pages
    expect_too_old("eng", "eng", age, is_second_page: at == 1)
  })
}

test "an Age that is under the lifetime, or isn't a whole number, is ignored" {
  with_servers(() => {
    set_up(eng: [], accounts: ["ann", "bob"])
    age = each("599", "0", "soon", "", "7200.5", "-7200", "+7200", "7200s")
    Peers.pages["eng"] = [aged(page_of(["ann", "di"]), age)]
    expect_log(next_hour(), 0, [held_first("bob"), "created di"])
  })
}

test "a subgroup's old 404 isn't taken as empty" {
  with_servers(() => {
    Peers.pages["ops"] = [aged(FakeResponse { status: 404 }, "7200")]
    expect_too_old("eng", "ops", "7200")
  })
}

test "an old answer still ends the absence of someone that a dry run finds in it" {
  with_servers(() => {
    miss_two_and_get_bob_back()
    Peers.pages["eng"] = [aged(page_of(["ann", "bob"]), "600")]
    expect dry_run_now().exit_code == 3

    Peers.pages["eng"] = [page_of(["ann"])]
    expect_log(next_hour(), 0, [held_first("bob"), "disabled cy"])
  })
}

test "every request to the directory asks for no cached answer" {
  with_servers(() => {
    Peers.pages["ops"] = [page_of(["bob"], next: 1), FakeResponse { status: 503 }]
    since = checkpoint()
    expect next_hour().exit_code == 3
    expect since.outgoing_calls("GET /members").map(call => call.header("cache-control"))
      == List.filled(5, Text("no-cache"))
  })
}

// ## Generated ages

type LifetimeMs = Int where 1000 <= it <= 3_000_000

table Status | code: Int {
  ok         | 200
  partial    | 206
  not_found  | 404
  gone       | 410
  broken     | 500
}

// One of the directory's answers, in a run that has a change of each kind to make.
data Cached {
  lifetime_ms: LifetimeMs,
  // How many seconds its Age is beyond the least that is too old. With none, it has 30 digits.
  excess: u32?,
  status: Status,
  is_subgroup: Bool,
  is_later_page: Bool,
  has_second_age: Bool,
}

test "no answer that is a lifetime old leads to a change or an absence" (cached: Cached) {
  with_servers(() => {
    have_disabled(["ed"])
    Peers.accounts.push(account_of("bob"))
    _ = next_hour()
    wait(1h)

    least = cached.lifetime_ms.ceil_div(1000)
    age = if cached.excess is some(excess) { "{least + excess}" } else { "9".repeat(30) }
    var old_page = FakeResponse { ..page_of(["di", "ed"]), status: cached.status.code }
    if cached.has_second_age { old_page = aged(old_page, "0") }
    var pages: List<FakeResponse> = if cached.is_later_page { [page_of([], next: 1)] } else { [] }
    pages.push(aged(old_page, age))

    group = if cached.is_subgroup { "ops" } else { "eng" }
    Peers.groups["eng"] = Members { users: ["di", "ed"], groups: ["ops"] }
    Peers.pages[group] = pages
    expect_too_old("--lifetime {cached.lifetime_ms}ms eng", group, age, cached.is_later_page)

    // A second younger, it counts, and nobody has been absent before.
    Peers.pages[group] = [aged(page_of(["di", "ed"]), "{least - 1}")]
    expect_log(next_hour("--lifetime {cached.lifetime_ms}ms eng"), 0, [
      held_first("ann"),
      held_first("bob"),
      "enabled ed",
      "created di",
    ])
  })
}
