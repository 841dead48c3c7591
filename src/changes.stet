// Keeps track of the changes that were sent, and that the app refused or didn't confirm. It uses no
// ports.
import ./app { Account }
import ./names { name_key }

// A user is given by their `name_key`.
pub type Change = disable(id: Text, user: Text) | enable(id: Text, user: Text) | create(user: Text)

pub fn disabling(account: Account) -> Change { :disable(account.id, name_key(account.user)) }

pub fn enabling(account: Account) -> Change { :enable(account.id, name_key(account.user)) }

pub fn creation(user: Str) -> Change { :create(name_key(user)) }

// An earlier version's keys told apart some names that are now one person.
pub fn Change.with_current_key(self) -> Change {
  match self {
    :disable(id, user) => :disable(id, name_key(user))
    :enable(id, user) => :enable(id, name_key(user))
    :create(user) => :create(name_key(user))
  }
}

// Tries are numbered and not dated, so that setting the clock can't change their order.
pub type Stuck {
  last_tries: Map<Change, Size>,
  tries: Size,
  // The time that this run has spent on changes that failed.
  time_lost: Duration,
  // Whether this run has sent a change.
  pub readonly has_sent: Bool,
}

// `changes` begins with the one that was last tried longest ago.
pub fn Stuck.new(changes: [Change]) -> Stuck {
  var last_tries = Map<Change, Size>()
  for at, change in changes { last_tries[change] = at }
  Stuck { last_tries, tries: changes.size, time_lost: 0s, has_sent: false }
}

// Returns them in the order that `new` takes.
pub fn Stuck.list(self) -> List<Change> {
  @last_tries.entry_list().sorted_by(entry => entry.value).map(entry => entry.key)
}

// The number of the change's last try, or none if it isn't stuck.
pub fn Stuck.last_try(self, change: Change) -> Size? { @last_tries.get(change) }

// Forgets the changes that aren't called for, and returns whether there were any.
pub fn Stuck.keep_only(edit self, called_for: Set<Change>) -> Bool {
  had = @last_tries.size
  @last_tries.retain((change, _) => called_for.has(change))
  @last_tries.size < had
}

// Records that a change was sent with `time_given` until its answers expired, and that `time_left`
// of that remained afterward.
pub fn Stuck.record(
  edit self,
  change: Change,
  is_made: Bool,
  time_given: Duration,
  time_left: Duration,
) {
  @has_sent = true
  if is_made {
    @last_tries.swap_remove(change)
    return
  }

  // A stuck change that was crowded out keeps its place. If it went behind the changes that took
  // its time, they could do the same in every run.
  was_crowded_out = time_left <= 0s and time_given < @time_lost
  @time_lost += time_given - time_left
  if was_crowded_out and @last_tries.has(change) { return }

  @last_tries[change] = @tries
  @tries += 1
}

test "a stuck change only keeps its place if it ran out of less time than failures had taken" {
  (ann, bob, cy) = (creation("ann"), creation("bob"), creation("cy"))
  (second, time_given, time_left, order) = each<(Change, Duration, Duration, List<Change>)>(
    (bob, 59s, 0s, [bob, ann]),
    (bob, 59s, 1s, [ann, bob]),
    (bob, 60s, 0s, [ann, bob]),
    (cy, 59s, 0s, [bob, ann, cy]),
  )
  var stuck = Stuck.new([ann, bob])
  stuck.record(creation("di"), is_made: true, time_given: 1h, time_left: 1m + time_given)
  stuck.record(ann, is_made: false, time_given: 1m + time_given, time_left: time_given)
  stuck.record(second, is_made: false, time_given, time_left)
  expect stuck.list() == order
}
