// Sends a real run's changes to the app, and records and logs what comes of each.
import error
import tasks
import ./agenda { Job }
import ./app { Account, App }
import ./changes { Stuck }
import ./ledgers { Entry, Ledger }
import ./names { name_key }
import ./observation { Observation }
import ./plans { Order, Plan, Request, was_held_back }
import ./promises
import ./run_log { Action, Event, RunLog }
import ./service { no_answer }
import ./timing { read_clock, read_date }

// Sends each of the plan's orders.
pub fn make_changes(take plan: Plan, edit ledger: Ledger, edit stuck: Stuck, edit log: RunLog) {
  proved require plan.done == 0 and plan.quota.used == 0

  // The rules of `real_run.run` on each change follow from these. It only sends what the plan calls
  // for at that time, and within the plan's quota.
  claim before App.disable(account) { is_due(:disable(account), old plan) }
  claim before App.enable(account) { is_due(:enable(account), old plan) }
  claim before App.create(user) { is_due(:create(user), old plan) }
  claim before App.disable(account) { is_absent_now(account.user, (old plan).seen) }
  claim before App.disable(_) {
    App.disable.calls.size < (old plan).quota.limit
      and (old plan).quota.due <= (old plan).quota.limit
  }

  // It logs each change just before it's sent, and then reads the clock again.
  claim before App.disable(account) { promises.was_just_announced(account.user, :disable) }
  claim before App.enable(account) { promises.was_just_announced(account.user, :enable) }
  claim before App.create(user) { promises.was_just_announced(user, :create) }
  claim before App.disable(_) { promises.has_read_clock_since_logging() }
  claim before App.enable(_) { promises.has_read_clock_since_logging() }
  claim before App.create(_) { promises.has_read_clock_since_logging() }

  // It deals with everyone that the plan has a job for, and logs the outcome of each change.
  claim if succeeds {
    every accounts: List<Account> {
      if agenda.covers((old plan).jobs, accounts, (old plan).seen) {
        has_dealt_with_accounts(accounts, (old plan).seen)
          and has_dealt_with_people(accounts, (old plan).seen)
      }
    }
  }

  claim if succeeds { has_logged_outcomes() }
  claim every id, entry in ledger { (old ledger).get(id) == entry or was_disabled(id, entry) }

  while plan.next_order(edit log) is some(order) {
    invariant has_dealt_with(plan.jobs[..plan.done], plan.seen)
    invariant App.disable.calls.size <= plan.quota.used
    invariant every id, entry in ledger { (old ledger).get(id) == entry or was_disabled(id, entry) }

    send(order, edit ledger, edit stuck, edit log)
  }

  prove has_dealt_with(plan.jobs, plan.seen)
}

fn send(order: Order, edit ledger: Ledger, edit stuck: Stuck, edit log: RunLog) {
  claim App.disable.calls.size <= 1

  time_given = announce(order, edit log) else return
  outcome = tasks.limit_waits(time_given, () => ask_app(order.request))
  is_made = outcome is :made | :exists
  if is_made { update_ledger(order.request, edit ledger) }
  stuck.record(order.change(), is_made, time_given, time_left: order.expires - read_clock())
  log.add(outcome_event(order.user(), order.action(), outcome))
}

// Logs a change before it's sent, so that a run that is killed leaves a trace of it. Returns the
// time that is left for the change and its retries, or none if a slow log has used that up.
fn announce(order: Order, edit log: RunLog) -> Duration? {
  claim if succeeds and result is some(time_left) {
    last read_clock returned now and time_left == order.expires - now
  }

  log.add(:about_to(order.user(), order.action()))
  now = read_clock()
  if now < order.expires { return order.expires - now }

  log.add(:held(order.user(), :expired))
  none
}

// Only a creation can find that its account `exists`.
type Outcome = made | exists | failed(error.Error) | unanswered

fn ask_app(request: Request) -> Outcome {
  match request {
    :disable(account) => match App.disable(account) {
      :disabled => :made
      :failed(reason) => :failed(reason)
      :timed_out | :canceled | :malformed => :unanswered
    }
    :enable(account) => match App.enable(account) {
      :enabled => :made
      :failed(reason) => :failed(reason)
      :timed_out | :canceled | :malformed => :unanswered
    }
    :create(user) => match App.create(user) {
      :created => :made
      :exists => :exists
      :failed(reason) => :failed(reason)
      :timed_out | :canceled | :malformed => :unanswered
    }
  }
}

fn update_ledger(made: Request, edit ledger: Ledger) {
  match made {
    :disable(account) => ledger[account.id] = Entry { user: account.user, disabled_at: read_date() }
    :enable(account) => _ = ledger.swap_remove(account.id)
    :create(_) => {}
  }
}

fn outcome_event(user: Str, action: Action, outcome: Outcome) -> Event {
  match outcome {
    :made => match action {
      :disable => :disabled(user)
      :enable => :enabled(user)
      :create => :created(user)
    }
    :exists => :exists(user)
    :failed(reason) if reason.had_no_effect() => :failed(user, action, reason)
    :failed(reason) => :unconfirmed(user, action, reason)
    :unanswered => :unconfirmed(user, action, no_answer())
  }
}

// ## Terms for the claims

spec fn is_due(request: Request, plan: Plan) -> Bool {
  last read_clock returned now and plan.calls_for(request, now)
}

spec fn is_absent_now(user: Text, seen: Observation) -> Bool {
  last read_clock returned now and now < seen.expires and not seen.people.has(name_key(user))
}

// The app has confirmed the disabling of this account, with this user.
pub spec fn was_disabled(id: Text, entry: Entry) -> Bool {
  any App.disable(account) returned :disabled { account.id == id and account.user == entry.user }
}

// Each change that was sent has been followed by a line with its outcome.
pub spec fn has_logged_outcomes() -> Bool {
  has_logged_creations() and has_logged_disablings() and has_logged_enablings()
}

spec fn has_logged_creations() -> Bool {
  after App.create(user) returned outcome {
    any RunLog.add(_, event) returned _ {
      match outcome {
        :created => event is :created(name) and name == user
        :exists => event is :exists(name) and name == user
        else => event is :failed(name, :create, _) | :unconfirmed(name, :create, _) and name == user
      }
    }
  }
}

spec fn has_logged_disablings() -> Bool {
  after App.disable(account) returned outcome {
    any RunLog.add(_, event) returned _ {
      match outcome {
        :disabled => event is :disabled(name) and name == account.user
        else => event is :failed(name, :disable, _) | :unconfirmed(name, :disable, _)
          and name == account.user
      }
    }
  }
}

spec fn has_logged_enablings() -> Bool {
  after App.enable(account) returned outcome {
    any RunLog.add(_, event) returned _ {
      match outcome {
        :enabled => event is :enabled(name) and name == account.user
        else => event is :failed(name, :enable, _) | :unconfirmed(name, :enable, _)
          and name == account.user
      }
    }
  }
}

spec fn has_dealt_with(jobs: [Job], seen: Observation) -> Bool {
  every job in jobs {
    match job {
      :account(account) | :returner(account, _) => has_dealt_with_accounts([account], seen)
      :person(person) => App.create(person.user) called or was_held_back(person.user)
    }
  }
}

pub spec fn has_dealt_with_accounts(accounts: [Account], seen: Observation) -> Bool {
  every account in accounts {
    account.is_enabled == seen.people.has(name_key(account.user))
      or App.disable(account) called
      or App.enable(account) called
      or was_held_back(account.user)
  }
}

pub spec fn has_dealt_with_people(accounts: [Account], seen: Observation) -> Bool {
  every key, person in seen.people {
    accounts.any(account => name_key(account.user) == key)
      or App.create(person.user) called
      or was_held_back(person.user)
  }
}
