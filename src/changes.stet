// Keeps track of the changes that were sent, and that the app refused or didn't confirm. It uses no
// ports.
import unicode { name_key }
import ./app { Account }

// A user is given by their `name_key`.
pub type Change = disable(id: Text, user: Text) | create(user: Text)

pub fn disabling(account: Account) -> Change { :disable(account.id, name_key(account.user)) }

pub fn creation(user: Str) -> Change { :create(name_key(user)) }

// Tries are numbered and not dated, so that setting the clock can't change their order.
pub type Stuck {
  last_tries: Map<Change, Size>,
  tries: Size,
  // Whether this run has sent a change.
  pub readonly has_sent: Bool,
}

// `changes` begins with the one that was last tried longest ago.
pub fn Stuck.new(changes: [Change]) -> Stuck {
  var last_tries = Map<Change, Size>()
  for at, change in changes { last_tries[change] = at }
  Stuck { last_tries, tries: changes.size, has_sent: false }
}

// Returns them in the order that `new` takes.
pub fn Stuck.list(self) -> List<Change> {
  @last_tries.entry_list().sorted_by(entry => entry.value).map(entry => entry.key)
}

// The number of the change's last try, or none if it isn't stuck.
pub fn Stuck.last_try(self, change: Change) -> Size? { @last_tries.get(change) }

// Forgets the changes that aren't called for, and returns whether there were any.
pub fn Stuck.keep_only(edit self, called_for: Set<Change>) -> Bool {
  had = @last_tries.size
  @last_tries.retain((change, _) => called_for.has(change))
  @last_tries.size < had
}

// Records that a change was sent.
pub fn Stuck.record(edit self, change: Change, is_made: Bool) {
  @has_sent = true
  if is_made {
    @last_tries.swap_remove(change)
  } else {
    @last_tries[change] = @tries
    @tries += 1
  }
}
