// Providers that tests use in place of the real servers.
import tasks
import ./directory { Directory, Members }

// `delay` is how long each answer takes.
pub data FakeDirectory { groups: Map<Text, Members> = Map(), delay: Duration = 0s }

pub FakeDirectory is Directory {
  fn members(self, group: Str) -> Directory.members {
    if tasks.sleep(@delay) is not :woke { return :timed_out }
    :found(@groups.get(group) else return :missing)
  }
}
