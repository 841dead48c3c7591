// One run: it reads the accounts and the directory, and brings the accounts into line.
import error
import tasks
import unicode { name_key }
import ./answers { Cache }
import ./app { Account, App }
import ./directory { Directory }
import ./expansion
import ./observation { Observation, Person }
import ./run_log { Action, Event, RunLog }
import ./state
import ./verdicts { Absences, Policy }

pub data AccountsUnreadable { reason: error.Error }

pub AccountsUnreadable is Shown {
  fn text(self) -> LogLine { "can't list the app's accounts: {@reason}" }
}

// With no groups, everyone would be absent.
pub type Groups = List<Text> where it.size > 0

// If this fails with anything but `run_log.Lost`, no account has been changed.
pub fn run(groups: Groups, policy: Policy, state_folder: Path, edit log: RunLog) {
  // An account is only disabled once every group has been expanded, and none included its user.
  claim before App.disable(account) {
    (every group in groups { expansion.expand(group) returned _ })
      and every expansion.expand returned expanded {
        every user in expanded.users { name_key(user) != name_key(account.user) }
      }
  }

  // None of those expansions has expired.
  claim before App.disable(_) {
    last read_clock returned now
      and every expansion.expand returned expanded { now < expanded.expires }
  }

  // The run before found the account absent too, and it had the same user then.
  claim before App.disable(account) {
    any state.State.take_absences returned earlier {
      earlier.get(account.id) is some(absence) and name_key(absence.user) == name_key(account.user)
    }
  }

  // It only leaves an absence for the next run on the same grounds.
  claim before state.State.save_absences(_, absences) {
    every id, absence in absences {
      (every group in groups { expansion.expand(group) returned _ })
        and last read_clock returned now
        and any list_accounts returned accounts {
          any account in accounts {
            account.id == id
              and account.user == absence.user
              and every expansion.expand returned expanded {
                now < expanded.expires
                  and every user in expanded.users { name_key(user) != name_key(account.user) }
              }
          }
        }
    }
  }

  // An account is only created for someone in an expansion that hasn't expired.
  claim before App.create(user) {
    last read_clock returned now and any expansion.expand returned expanded {
      expanded.users.has(user) and now < expanded.expires
    }
  }

  // Only the chosen groups count.
  claim before expansion.expand(group, _) { groups.has(group) }

  // The last run's absences are off the disk before this one can learn that they have ended.
  claim before Directory.members(_) { state.State.take_absences returned _ }

  folder = state.open(state_folder)
  earlier = folder.take_absences()

  // The accounts come first, so that listing them doesn't use up the answers' lifetime.
  accounts = list_accounts()
  seen = observe(groups, policy.lifetime, edit log)
  folder.save_absences(verdicts.absences(accounts, seen, earlier, read_clock()))

  // If the lifetime is too short for every change, taking access away is the more urgent.
  disable_absent(accounts, seen, earlier, policy, edit log)
  create_missing(accounts, seen, edit log)
}

fn list_accounts() -> List<Account> {
  match App.accounts() {
    :listed(accounts) => accounts
    :failed(reason) => fail AccountsUnreadable { reason }
    :timed_out | :canceled | :malformed => fail AccountsUnreadable { reason: no_answer() }
  }
}

// The cache is new in each run, so that no two observations share an answer.
fn observe(groups: Groups, lifetime: Duration, edit log: RunLog) -> Observation {
  var cache = Cache.new(lifetime), seen = Observation.new(Clock.now())
  var cycles = Set<List<Text>>(), missing_groups = Set<Text>()
  for at, group in groups {
    invariant every done in groups[..at] { expansion.expand(done) returned _ }
    invariant every expansion.expand returned expanded {
      seen.expires <= expanded.expires
        and every user in expanded.users { seen.people.has(name_key(user)) }
    }

    invariant every _, person in seen.people {
      any expansion.expand returned expanded {
        expanded.users.has(person.user) and expanded.expires == person.expires
      }
    }

    expanded = expansion.expand(group, edit cache)
    seen.add(expanded.users, expanded.expires)
    for cycle in expanded.cycles {
      if cycles.add(cycle) { log.add(:cycle(cycle)) }
    }

    for missing in expanded.missing_groups {
      if missing_groups.add(missing) { log.add(:missing_group(missing)) }
    }
  }

  seen
}

fn disable_absent(
  accounts: [Account],
  seen: Observation,
  earlier: Absences,
  policy: Policy,
  edit log: RunLog,
) {
  for account in accounts {
    match verdicts.judge(account, seen, earlier, policy, read_clock()) {
      :leave => {}
      :hold(hold) => log.add(:held(account.user, hold))
      :disable => disable(account, seen.expires, edit log)
    }
  }
}

fn create_missing(accounts: [Account], seen: Observation, edit log: RunLog) {
  has_account = Set.of(accounts.map(account => name_key(account.user)))
  for key, person in seen.people {
    if has_account.has(key) { continue }
    if read_clock() < person.expires {
      create(person, edit log)
    } else {
      log.add(:held(person.user, :expired))
    }
  }
}

fn disable(account: Account, expires: MonotonicTime, edit log: RunLog) {
  time_left = announce(account.user, :disable, expires, edit log) else return
  log.add(match tasks.limit_waits(time_left, () => App.disable(account)) {
    :disabled => :disabled(account.user)
    :failed(reason) => failed_change(account.user, :disable, reason)
    :timed_out | :canceled | :malformed => :unconfirmed(account.user, :disable, no_answer())
  })
}

fn create(person: Person, edit log: RunLog) {
  time_left = announce(person.user, :create, person.expires, edit log) else return
  log.add(match tasks.limit_waits(time_left, () => App.create(person.user)) {
    :created => :created(person.user)
    :exists => :exists(person.user)
    :failed(reason) => failed_change(person.user, :create, reason)
    :timed_out | :canceled | :malformed => :unconfirmed(person.user, :create, no_answer())
  })
}

// Logs a change before it's sent, so that a run that is killed leaves a trace of it. Returns the
// time that is left for the change and its retries, or none if a slow log has used that up.
fn announce(user: Str, action: Action, expires: MonotonicTime, edit log: RunLog) -> Duration? {
  log.add(:about_to(user, action))
  now = read_clock()
  if now < expires { return expires - now }

  log.add(:held(user, :expired))
  none
}

fn failed_change(user: Str, action: Action, reason: error.Error) -> Event {
  if reason.had_no_effect() {
    :refused(user, action, reason)
  } else {
    :unconfirmed(user, action, reason)
  }
}

fn no_answer() -> error.Error { error.other("there was no answer") }

// The claims of `run` name this, to tell its readings from those that the HTTP client takes.
fn read_clock() -> MonotonicTime { Clock.monotonic() }
