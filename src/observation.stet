// Who was entitled to an account, as one run saw it in the expansions of all of its groups.
import ./names { name_key }

// `expires` is when the last expansion that includes this person expires.
pub data Person { user: Text, expires: MonotonicTime }

pub type Observation {
  // When the run began to ask the directory.
  pub readonly started: Moment,
  // When it had the directory's last answer.
  pub readonly ended: Moment,
  // When the first of its expansions expires. From then on, it can't show that anyone is absent.
  pub readonly expires: MonotonicTime,
  // Keyed by `name_key`, since the directory and the app may write a name in different cases.
  pub readonly people: Map<Text, Person>,
}
  claim every key, person in @people { key == name_key(person.user) }

pub fn Observation.new(started: Moment) -> Observation {
  Observation { started, ended: started, expires: MonotonicTime.distant_future(), people: Map() }
}

// Adds the people of one expansion, which was complete at `ended`.
pub fn Observation.add(edit self, users: Set<Text>, expires: MonotonicTime, ended: Moment) {
  claim every user in users { @people.has(name_key(user)) }
  claim every key, _ in old @people { @people.has(key) }
  claim every key, person in @people {
    (old @people).get(key) == person or users.has(person.user) and person.expires == expires
  }

  claim @expires == min(old @expires, expires) and @started == old @started and @ended == ended

  @ended = ended
  @expires = min(@expires, expires)
  for user in users {
    key = name_key(user)
    if @people.get(key) is some(known) and known.expires >= expires { continue }
    @people[key] = Person { user, expires }
  }
}

pub fn Observation.includes(self, user: Str) -> Bool { @people.has(name_key(user)) }

pub fn Observation.is_fresh(self, now: MonotonicTime) -> Bool { now < @expires }

test "a person lasts as long as their newest expansion, and absence as long as the oldest" {
  now = Clock.monotonic()
  var seen = Observation.new(Clock.now())
  seen.add(Set.of(["ann", "bob"]), now + 2m, Clock.now())
  seen.add(Set.of(["ann", "cy"]), now + 1m, Clock.now())
  seen.add(Set.of(["bob"]), now + 3m, Clock.now())
  expect seen.people.map((key, person) => (key, person.expires - now))
    == [("ann", 2m), ("bob", 3m), ("cy", 1m)]
  expect seen.is_fresh(now + 1m - 1us) and not seen.is_fresh(now + 1m)
}

test "names match whatever their case, but accents count" {
  var seen = Observation.new(Clock.now())
  seen.add(Set.of(["Émile", "ÉMILE"]), Clock.monotonic(), Clock.now())
  expect seen.people.size == 1 and seen.includes("émile") and not seen.includes("emile")
}
