import sim
import unix { FakeProcess, Process }
import ./directory { Page }
import ./fakes { FakeDirectory, Slow }

with Process = FakeProcess.new()

with Directory = FakeDirectory {
  groups: Map.of_pairs([
    ("eng", Members { users: ["ann"], groups: ["oncall"] }),
    ("ops", Members { users: ["bob"], groups: ["oncall"] }),
    ("oncall", Members { users: ["cy"] }),
  ]),
}

test "a shared subgroup is fetched once, and its age carries over" {
  sim.set_max_delay(0ms)  // The times below are exact.
  var cache = Cache.new(5m)
  eng = expand("eng", Coverage.new(), edit cache)
  _ = tasks.sleep(4m)
  ops = expand("ops", Coverage.new(), edit cache)
  expect eng.users.keys() == ["ann", "cy"] and ops.users.keys() == ["bob", "cy"]
  expect Directory.page.calls.map(call => call.args.group) == ["eng", "oncall", "ops"]
  expect ops.expires == read_clock() + 1m
}

test "a shared subgroup is fetched again after its lifetime, even if the machine slept" {
  var cache = Cache.new(5m)
  _ = expand("eng", Coverage.new(), edit cache)
  Directory.groups["oncall"] = Members { users: ["di"] }
  Process.time_asleep = each(0s, 3m, 5m)
  _ = tasks.sleep(5m - Process.time_asleep)
  expect expand("ops", Coverage.new(), edit cache).users.keys() == ["bob", "di"]
}

test "the time that the directory takes to answer is part of the lifetime" {
  sim.set_max_delay(0ms)  // The times below are exact.
  var cache = Cache.new(5m)
  with Directory = Slow { delay: 1m } {
    expect expand("oncall", Coverage.new(), edit cache).expires == read_clock() + 4m
  }
}

test "a missing subgroup is empty, but a missing group can't be expanded" {
  var cache = Cache.new(5m)
  _ = Directory.groups.swap_remove("oncall")
  eng = expand("eng", Coverage.new(), edit cache)
  expect eng.users.keys() == ["ann"] and eng.missing_groups == ["oncall"]
  expect expand("oncall", Coverage.new(), edit cache) fails :no_such_group("oncall")
}

test "a subgroup that can't be read isn't taken as empty, and isn't kept" {
  var cache = Cache.new(5m)
  Directory.page.answer_next(:found(Page { members: Members { groups: ["oncall"] } }))
  Directory.page.answer_next(each(:failed(error.other("down"), []), :timed_out, :malformed))
  expect expand("eng", Coverage.new(), edit cache) fails :unreadable("oncall", _)
  expect expand("eng", Coverage.new(), edit cache).users.keys() == ["cy"]
}

type EndlessDirectory {}

EndlessDirectory is Directory {
  fn page(self, group: Str, _cursor: Text?) -> Directory.page {
    _ = tasks.sleep(1s)
    :found(Page { members: Members { groups: ["{group}+"] } })
  }
}

test "expansion finishes even if the directory keeps inventing subgroups" {
  sim.set_max_delay(0ms)  // The times below are exact.
  var cache = Cache.new(5m)
  start = Clock.monotonic()
  with Directory = EndlessDirectory {} {
    expect expand("eng", Coverage.new(), edit cache) fails :too_slow("eng")
  }

  expect Clock.monotonic() == start + 5m
}
