// Servers that are slow, or whose lists never end.
import server/scenarios {
  Behavior, FakeResponse, Peers, checkpoint, set_peer_behavior, start_command, wait,
}
import /src/directory { Members }
import /src/main { with_servers }
import ./harness { next_hour }
import ./servers { account_of, enabled_users, usual_servers }

with scenarios, Peers = usual_servers()

test "a directory that is slower than the lifetime stops the run" {
  with_servers(() => {
    set_peer_behavior("directory", Behavior { delay: 8s })
    run = next_hour("--lifetime 10s eng")
    expect run.exit_code == 3
      and run.stderr.contains("the group eng can't be expanded within the lifetime")
  })
}

test "a request gets 30 s, and is tried three times" {
  with_servers(() => {
    (delay, exit_code, requests) = each((29s, 0, 1), (31s, 3, 3))
    set_peer_behavior("app", Behavior { delay })
    since = checkpoint()
    expect next_hour().exit_code == exit_code
    expect since.outgoing_calls("GET /accounts").size == requests
  })
}

test "expansion finishes even if a group's pages never end" {
  with_servers(() => {
    Peers.endless_server = "directory"
    run = next_hour("--lifetime 10s eng")
    expect run.exit_code == 3
      and run.stderr.contains("the group eng can't be expanded within the lifetime")
  })
}

test "an empty cursor ends either server's list" {
  with_servers(() => {
    Peers.groups["eng"] = Members { users: ["ann", "bob"] }
    Peers.accounts = [account_of("ann")]
    Peers.cursors = Map.of_pairs([("directory", ""), ("app", "")])
    since = checkpoint()
    run = next_hour()
    expect run.exit_code == 0
    expect run.log == ["about to create bob", "created bob", "run finished"]
    expect since.outgoing_calls("GET /members").size == 1
    expect since.outgoing_calls("GET /accounts").size == 1
  })
}

test "any other cursor that comes twice stops the run" {
  with_servers(() => {
    Peers.cursors[each("directory", "app")] = each("a", " ")
    run = next_hour()
    expect run.exit_code == 3 and run.stderr.contains("its pages go round in a circle")
    expect enabled_users() == ["ann", "cy"]
  })
}

test "a list of accounts that never ends doesn't keep later runs out" {
  with_servers(() => {
    Peers.endless_server = "app"
    run = start_command("--state state --lifetime 10s eng")
    expect run.wait_for_exit(11s) == 3
    expect run.stderr().contains("can't list the app's accounts: it took longer than the lifetime")

    Peers.endless_server = none
    expect next_hour().exit_code == 0
  })
}

// It gets one lifetime for the accounts, and another for its group and the changes that rest on it.
test "however a server holds it up, a run of one group ends within two lifetimes" {
  with_servers(() => {
    _ = next_hour()
    Peers.groups["eng"].users.push("di")
    (server, path) = each(("directory", "/"), ("app", "/"), ("app", "/accounts/id-cy"))
    match each("pages", "silence", "trickle", "busy", "changes") {
      "pages" => Peers.endless_server = server
      "silence" => set_peer_behavior(server, Behavior { path, response: :stall })
      "trickle" => set_peer_behavior(server, Behavior { path, send_duration: 1h })
      "busy" => set_peer_behavior(server, Behavior {
        path,
        response: :status(429),
        headers: [("retry-after", "25")],
      })
      else => Peers.refusal = FakeResponse { status: 503, delay_ms: 25_000 }
    }

    wait(1h)
    expect start_command("--state state --lifetime 10s eng").wait_for_exit(20s) is not none
  })
}

test "a change isn't sent again after the lifetime" {
  with_servers(() => {
    _ = next_hour()
    set_peer_behavior("app", Behavior {
      path: "/accounts/id-cy",
      response: :status(503),
      delay: 6s,
    })

    since = checkpoint()
    expect next_hour("--lifetime 10s eng").exit_code == 1
    expect since.outgoing_calls("PATCH").size == 2
  })
}

test "a creation isn't sent again after the lifetime" {
  with_servers(() => {
    Peers.refusal = FakeResponse { status: 503, delay_ms: 6000 }
    since = checkpoint()
    expect next_hour("--lifetime 10s eng").exit_code == 1
    expect since.outgoing_calls("POST").size == 2
  })
}
