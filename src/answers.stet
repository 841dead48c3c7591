// Keeps what the directory said about each group for a set lifetime, so that a subgroup that many
// groups share is fetched once.
//
// It keeps a group's direct members and not its whole expansion. So each answer has an age of its
// own, and no half-expanded group from inside a cycle is ever kept. Nothing else keeps an answer
// from one expansion to the next.
import lru
import ./directory { Members }
import ./names { name_key }

// `members` is none if the directory has no such group.
pub data Answer { members: Frozen<Members>?, expires: MonotonicTime }

pub spec fn Answer.has_user(self, user: Text) -> Bool {
  @members is some(members) and members.users.has(user)
}

// Whether it has a user whose `name_key` this is.
pub spec fn Answer.has_key(self, key: Text) -> Bool {
  opaque
  @members is some(members) and any user in members.users { name_key(user) == key }
}

pub spec fn Answer.has_subgroup(self, group: Text) -> Bool {
  @members is some(members) and members.groups.has(group)
}

pub type Cache { pub readonly lifetime: Duration, answers: lru.Lru<Text, Answer> }
  claim lru.is_well_formed(@answers) and lru.is_within_limits(@answers)
  // So no answer is ever evicted.
  claim @answers.max_entries == Int.max_value() and @answers.max_weight == 0
  claim every group: Text, now: MonotonicTime {
    if lru.live_value_of(@answers, group, now) is some(answer) { now < answer.expires }
  }

// The answer that is stored for the group, expired or not.
pub spec fn Cache.latest(self, group: Text) -> Answer? { lru.value_of(@answers, group) }

pub spec fn Cache.holds(self, group: Text, answer: Answer) -> Bool {
  identical(@latest(group), some(answer))
}

// Whether it's the same as `before`, apart from this group's answer.
pub spec fn Cache.only_differs_in(self, group: Text, before: Cache) -> Bool {
  @lifetime == before.lifetime and every other: Text {
    other == group or identical(@latest(other), before.latest(other))
  }
}

// The cache lasts for one run, and has no size limit: a walk holds the same answers anyway.
pub fn Cache.new(lifetime: Duration) -> Cache {
  Cache { lifetime, answers: lru.Lru.new(max_entries: Int.max_value(), max_weight: 0) }
}

pub fn Cache.get(edit self, group: Str, now: MonotonicTime) -> Answer? {
  claim terminates

  // A kept answer is never given out after its lifetime.
  claim if result is some(answer) { now < answer.expires and (old self).holds(group, answer) }
  claim identical(@latest(group), result) and @only_differs_in(group, old self)

  @answers.get(group, now)
}

// The lifetime counts from when the directory was asked, since its answer may be that old.
pub fn Cache.keep(
  edit self,
  group: Str,
  take members: Members?,
  asked_at: MonotonicTime,
) -> Answer {
  proved require @latest(group) is none
  claim terminates
  claim result.expires == asked_at + @lifetime
  claim @holds(group, result) and @only_differs_in(group, old self)

  answer = Answer { members: members.map(found => Frozen.of(found)), expires: asked_at + @lifetime }
  _ = @answers.put(group, answer, weight: 0, expires: answer.expires)
  answer
}

// Each group that has been fetched, with its latest answer, expired or not.
pub fn Cache.entries(self) -> [lru.Entry<Text, Answer>] { @answers.entries }

test "an answer is kept until its lifetime ends, however often it's used" {
  asked_at = Clock.monotonic()
  var cache = Cache.new(5m)
  answer = cache.keep("eng", Members { users: ["ann"] }, asked_at)
  expect cache.get("ops", asked_at) is none
  expect cache.get("eng", asked_at) == answer
  expect cache.get("eng", asked_at + 5m - 1us) == answer
  expect cache.get("eng", asked_at + 5m) is none
}
