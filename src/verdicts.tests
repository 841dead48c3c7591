const policy = Policy { lifetime: 5m, kept_users: ["Root"] }

fn account(user: Str, is_enabled: Bool = true) -> Account {
  Account { id: "id-{user}", user, is_enabled }
}

// An observation that starts now, and includes only Ann.
fn seeing_ann() -> Observation {
  var seen = Observation.new(Clock.now())
  seen.add(Set.of(["Ann"]), Clock.monotonic() + 5m, Clock.now())
  seen
}

fn absent_for(time: Duration, users: [Str]) -> Absences {
  Map.of(users, user => (Text("id-{user}"), Absence { user, since: Clock.now() - time }))
}

test "each kind of account gets its verdict" {
  (seen, now) = (seeing_ann(), Clock.monotonic())
  earlier = absent_for(1h, ["ann", "bob", "root"])
  expect judge(account("ann"), seen, earlier, policy, now) == :leave
  expect judge(account("bob"), seen, earlier, policy, now) == :disable
  expect judge(account("cy"), seen, earlier, policy, now) == :hold(:first_absence)
  expect judge(account("root"), seen, earlier, policy, now) == :hold(:kept)
  expect judge(account("ann", false), seen, earlier, policy, now) == :hold(:already_disabled)
  expect judge(account("bob", false), seen, earlier, policy, now) == :leave
}

test "the second absence has to be fresh, and a lifetime after the first" {
  (seen, now, bob) = (seeing_ann(), Clock.monotonic(), account("bob"))
  expect judge(bob, seen, absent_for(5m, ["bob"]), policy, now + 5m - 1us) == :disable
  expect judge(bob, seen, absent_for(5m, ["bob"]), policy, now + 5m) == :hold(:expired)
  expect judge(bob, seen, absent_for(5m - 1ms, ["bob"]), policy, now) == :hold(:too_soon)
  expect judge(bob, seen, absent_for(-1000h, ["bob"]), policy, now) == :hold(:too_soon)
}

test "an absence keeps its first time, and ends when the account is seen, disabled or gone" {
  accounts = [account("ann"), account("bob"), account("cy"), account("di", false)]
  earlier = absent_for(1h, ["ann", "bob", "di", "gone"])
  expect absences(accounts, seeing_ann(), earlier, Clock.monotonic()) == Map.of_pairs([
    ("id-bob", Absence { user: "bob", since: Clock.now() - 1h }),
    ("id-cy", Absence { user: "cy", since: Clock.now() }),
  ])
}

test "a new user starts an account's count again, but a new spelling doesn't" {
  (seen, now, earlier) = (seeing_ann(), Clock.monotonic(), absent_for(1h, ["bob"]))
  (user, verdict, absent_time) =
    each<(Text, Verdict, Duration)>(("rob", :hold(:first_absence), 0s), (" BOB", :disable, 1h))
  renamed = Account { ..account("bob"), user }
  expect judge(renamed, seen, earlier, policy, now) == verdict
  expect absences([renamed], seen, earlier, now)
    == Map.of_pairs([("id-bob", Absence { user, since: Clock.now() - absent_time })])
}

test "a new account doesn't inherit the absence of its user's old one" {
  again = Account { ..account("bob"), id: "other" }
  expect judge(again, seeing_ann(), absent_for(1h, ["bob"]), policy, Clock.monotonic())
    == :hold(:first_absence)
}

test "an absence that is dated in the future starts again now" {
  expect absences([account("bob")], seeing_ann(), absent_for(-1000h, ["bob"]), Clock.monotonic())
    == absent_for(0s, ["bob"])
}

test "an expired observation counts against nobody" {
  earlier = absent_for(1h, ["bob"])
  expect absences([account("bob")], seeing_ann(), earlier, Clock.monotonic() + 5m).is_empty()
}
