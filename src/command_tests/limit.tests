// The limit on disablings.
import server/scenarios { FakeResponse, Peers, checkpoint }
import /src/app { Account }
import /src/main { with_servers }
import ./harness { expect_log, held_first, held_over, next_hour, run_now, too_many }
import ./servers { account_of, enabled_users, numbered, set_up, usual_servers }
import ./situations { get_stuck_on_two }

with scenarios, Peers = usual_servers()

test "a sync that lasts over two runs costs nobody their account" {
  with_servers(() => {
    everyone = numbered("user", 2000)
    missing = everyone[100..]
    set_up(eng: copy everyone[..100], accounts: everyone)
    expect_log(next_hour(), 0, missing.map(user => held_first(user)))
    second = next_hour()
    expect_log(second, 4, [too_many(1900, 200)] + missing.map(user => held_over(user)))
    expect second.stderr == "provisioner: the limit held back 1900 of the disablings\n"

    Peers.groups["eng"].users = everyone
    expect_log(next_hour(), 0, [])
    expect enabled_users() == everyone
  })
}

test "a run with a higher limit can follow at once" {
  with_servers(() => {
    set_up(eng: ["ann"], accounts: ["ann", "bob", "cy"])
    _ = next_hour()
    held = [held_over("bob"), held_over("cy")]
    expect_log(next_hour("--max-disable 0 eng"), 4, [too_many(2, 0)] + held)
    expect_log(run_now("--max-disable 1 eng"), 4, [too_many(2, 1)] + held)
    expect_log(run_now("--max-disable 2 eng"), 0, ["disabled bob", "disabled cy"])
  })
}

test "a percentage is of the enabled accounts, and only the accounts that are due count" {
  with_servers(() => {
    due = numbered("due", each(4, 5))
    staying = numbered("user", 17 - due.size)
    set_up(eng: staying + ["new"], accounts: due + ["new", "root"] + staying)
    for user in numbered("gone", 5) {
      Peers.accounts.push(Account { ..account_of(user), is_enabled: false })
    }

    _ = next_hour()
    Peers.groups["eng"].users = staying + ["di"]
    run = next_hour("--max-disable 25% --keep root eng")
    others = [held_first("new"), "held back root: absent, but named by --keep", "created di"]
    if due.size == 4 {
      expect_log(run, 0, due.map(user => Text("disabled {user}")) + others)
    } else {
      expect_log(run, 4, [too_many(5, 4)] + due.map(user => held_over(user)) + others)
    }
  })
}

test "a small app may disable ten accounts by default" {
  with_servers(() => {
    (due, exit_code, left) = each((10, 0, 0), (11, 4, 11))
    set_up(eng: [], accounts: numbered("user", due))
    _ = next_hour()
    expect next_hour().exit_code == exit_code and enabled_users().size == left
  })
}

test "stuck disablings aren't counted, and take turns at what is left of the limit" {
  with_servers(() => {
    get_stuck_on_two()
    expect_log(next_hour("--max-disable 2 eng"), 4, [
      "disabled cy",
      "failed to disable bob",
      held_over("bea"),
    ])
    expect_log(next_hour("--max-disable 2 eng"), 1, [
      "failed to disable bea",
      "failed to disable bob",
    ])
  })
}

test "when too many are due, no stuck disabling is sent either" {
  with_servers(() => {
    get_stuck_on_two()
    Peers.groups["eng"].users = ["ann"]
    _ = next_hour("--keep cy eng")
    held = ["cy", "di", "ed", "bob", "bea"].map(user => held_over(user))
    expect_log(next_hour("--max-disable 2 eng"), 4, [too_many(3, 2)] + held)
  })
}

test "retries don't count toward the limit" {
  with_servers(() => {
    get_stuck_on_two()
    Peers.refusal = FakeResponse { status: 503 }
    since = checkpoint()
    expect next_hour("--max-disable 3 eng").exit_code == 1
    expect since.outgoing_calls("PATCH").size == 9
  })
}
