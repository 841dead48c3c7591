// Ending the absence of someone that a dry run finds.
import file_details
import server/scenarios {
  Behavior, FakeResponse, Peers, main_host, set_peer_behavior, start_command, wait,
}
import /src/directory { Members }
import /src/main { with_servers }
import ./harness { dry_run_now, expect_log, held_first, next_hour, run_now, stopped }
import ./servers { no_response, page_of, usual_servers }
import ./situations { miss_two_and_get_bob_back }

with scenarios, Peers = usual_servers()

// Gives a state file to the hourly runs' user, who keeps it private.
fn make_private(file: Path) {
  main_host().run_function(() => {
    file_details.chown(file, 1234, 5678)
    file_details.chmod(file, 0o600)
  })
}

fn is_private(file: Path) -> Bool {
  details = main_host().run_function(() => file_details.metadata(file, follow: true))
  details is some(found) and (found.user, found.group, found.mode) == (1234, 5678, 0o600)
}

test "a dry run that finds someone ends their absence and no other, even if it then stops" {
  with_servers(() => {
    miss_two_and_get_bob_back()
    if each(false, true) {
      expect_log(dry_run_now("eng nope"), 3, [stopped("the directory has no group nope")])
    } else {
      expect_log(dry_run_now(), 0, ["would disable cy"])
    }

    Peers.groups["eng"].users = ["ann"]
    expect_log(run_now(), 0, [held_first("bob"), "disabled cy"])
  })
}

test "a killed dry run only starts the counts again if it has found an absent person" {
  with_servers(() => {
    miss_two_and_get_bob_back()
    Peers.groups["sales"] = Members { users: ["ann"] }
    (groups, lines) = each<(Text, List<Text>)>(
      ("eng sales", [held_first("bob"), held_first("cy")]),
      ("sales eng", ["disabled bob", "disabled cy"]),
    )
    set_peer_behavior("directory", Behavior { delay: 2s })
    run = start_command("--state state --dry-run {groups}")
    wait(3s)
    run.signal(:kill)
    expect run.wait_for_exit(1s) is not none

    Peers.groups["eng"].users = ["ann"]
    expect_log(next_hour(), 0, lines)
  })
}

test "a dry run ends the absence of someone on a first page, if the second can't be read" {
  with_servers(() => {
    miss_two_and_get_bob_back()
    second_page = each(
      FakeResponse { status: 503 },
      FakeResponse { status: 404 },
      FakeResponse { body: `{"users": [` },
      page_of([], next: 1),
    )
    Peers.pages["eng"] = [page_of(["ann", "bob"], next: 1), second_page]
    expect dry_run_now().exit_code == 3

    Peers.pages["eng"] = [page_of(["ann"])]
    expect_log(next_hour(), 0, [held_first("bob"), "disabled cy"])
  })
}

test "a dry run that is killed while it waits for a page has ended the absences that it found" {
  with_servers(() => {
    miss_two_and_get_bob_back()
    Peers.pages["eng"] = [page_of(["ann", "bob"], next: 1), no_response()]
    run = start_command("--state state --dry-run eng")
    wait(3s)
    run.signal(:kill)
    expect run.wait_for_exit(1s) is not none

    Peers.pages["eng"] = [page_of(["ann"])]
    expect_log(next_hour(), 0, [held_first("bob"), held_first("cy")])
  })
}

test "a dry run that ends an absence keeps the file's owner, group and mode" {
  with_servers(() => {
    miss_two_and_get_bob_back()
    make_private("state/absences.json")
    (groups, exit_code) = each(("eng", 0), ("eng nope", 3))
    expect dry_run_now("{groups}").exit_code == exit_code
    expect is_private("state/absences.json")

    Peers.groups["eng"].users = ["ann"]
    expect_log(next_hour(), 0, [held_first("bob"), "disabled cy"])
  })
}

test "a dry run ends an absence even on a full disk" {
  with_servers(() => {
    miss_two_and_get_bob_back()
    main_host().edit_disk(disk => disk.free_bytes = 0)
    expect_log(dry_run_now(), 0, ["would disable cy"])

    main_host().edit_disk(disk => disk.free_bytes = 1 << 20)
    Peers.groups["eng"].users = ["ann"]
    expect_log(next_hour(), 0, [held_first("bob"), "disabled cy"])
  })
}

test "a dry run that can't end an absence says so, and exits with 3" {
  with_servers(() => {
    miss_two_and_get_bob_back()
    set_peer_behavior("directory", Behavior { delay: 1s })
    run = start_command("--state state --dry-run eng")
    wait(500ms)
    main_host().edit_disk(disk => disk.denied.push("state/absences.json"))
    expect run.wait_for_exit(10s) == 3 and run.stderr().contains("can't use the state folder")
    expect not run.stdout().contains("would")
  })
}

// ## Generated pages

// What is wrong with the page that lists bob, and what comes after it.
type Flaw = admits_partial | lacks_groups | bad_cursor
type Sequel = last_page | down | missing | broken | same_cursor | silence | kill
type PagesBefore = Int where 0 <= it <= 2

data Sighting {
  is_dry_run: Bool,
  is_in_subgroup: Bool,
  pages_before: PagesBefore,
  flaw: Flaw?,
  sequel: Sequel,
}

fn Sighting.pages(self) -> List<FakeResponse> {
  next = @pages_before + 1
  with_bob = match @flaw {
    none => page_of(["BOB"], next: next)
    some(:admits_partial) => FakeResponse { ..page_of(["BOB"], next: next), status: 206 }
    some(:lacks_groups) => FakeResponse { body: `{"users": ["BOB"]}` }
    some(:bad_cursor) => FakeResponse { body: `{"users": ["BOB"], "groups": [], "next": []}` }
  }

  after = match @sequel {
    :last_page => page_of([])
    :down => FakeResponse { status: 503 }
    :missing => FakeResponse { status: 404 }
    :broken => FakeResponse { body: "\{" }
    :same_cursor => page_of([], next: next)
    :silence | :kill => no_response()
  }

  List.filled_by(@pages_before, at => page_of(["ann"], next: at + 1)) + [with_bob, after]
}

test "nobody is disabled whom any page of any run listed between their absences" (
  sighting: Sighting,
) {
  with_servers(() => {
    miss_two_and_get_bob_back()
    Peers.groups["eng"] = Members { users: ["ann"], groups: ["ops"] }
    Peers.groups["ops"] = Members {}
    Peers.pages[if sighting.is_in_subgroup { "ops" } else { "eng" }] = sighting.pages()
    mode = if sighting.is_dry_run { "--dry-run eng" } else { "eng" }
    run = start_command("--state state --lifetime 20s {mode}")
    wait(10s)
    if sighting.sequel is :kill and run.exit_code() is none { run.signal(:kill) }
    expect run.wait_for_exit(1m) is not none

    Peers.pages = Map()
    log = next_hour().log
    expect log.has(held_first("bob"))
    if sighting.is_dry_run and sighting.sequel is not :kill { expect log.has("disabled cy") }
  })
}
