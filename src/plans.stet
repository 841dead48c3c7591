// Decides which changes a run makes, and in what order, and logs the accounts that it holds back.
// A real run sends each order that its plan gives it, and a dry run only logs it, so the two can't
// decide differently.
import ./agenda { Job }
import ./app { Account }
import ./changes { Change, Stuck }
import ./ledgers { Ledger }
import ./observation { Observation }
import ./opening { Opening }
import ./promises
import ./quotas { Quota }
import ./run_log { Action, RunLog }
import ./timing { read_clock }
import ./verdicts { Absences, Hold, Policy }

pub type Request = disable(Account) | enable(Account) | create(user: Text)

// A change that is due. `expires` is when the answers that it rests on do.
pub data Order { request: Request, expires: MonotonicTime }

pub fn Order.user(self) -> Str {
  match @request {
    :disable(account) | :enable(account) => account.user
    :create(user) => user
  }
}

pub fn Order.action(self) -> Action {
  match @request {
    :disable(_) => :disable
    :enable(_) => :enable
    :create(_) => :create
  }
}

pub fn Order.change(self) -> Change {
  match @request {
    :disable(account) => changes.disabling(account)
    :enable(account) => changes.enabling(account)
    :create(user) => changes.creation(user)
  }
}

// Each job is only decided when its turn comes, since the changes before it use up the lifetime.
pub type Plan {
  pub readonly jobs: List<Job>,
  // How many of the jobs have been decided.
  pub readonly done: Size,
  pub readonly quota: Quota,
  pub readonly seen: Observation,
  pub readonly earlier: Frozen<Absences>,
  pub readonly policy: Policy,
}
  claim @done <= @jobs.size

// Logs it if too many disablings are due. `to_enable` has the accounts that may be enabled.
pub fn Plan.begin(
  start: Opening,
  take seen: Observation,
  to_enable: Ledger,
  policy: Policy,
  edit log: RunLog,
) -> Plan {
  // It has a job for everyone who is out of step, and no others.
  claim if succeeds {
    agenda.covers(result.jobs, start.accounts, result.seen)
      and every job in result.jobs { agenda.is_from(job, start.accounts, result.seen, to_enable) }
  }

  claim if succeeds {
    result.done == 0
      and result.quota.used == 0
      and identical(result.seen, old seen)
      and identical(result.earlier, start.earlier)
      and result.policy == policy
  }

  // Its quota is the policy's limit, and what it has counted as due.
  claim if succeeds {
    (every disablings: Int {
      if disablings <= result.quota.limit {
        promises.is_allowed(disablings, policy, start.accounts)
      }
    }) and any count_due returned due { due == result.quota.due }
  }

  jobs = agenda.in_order(agenda.find_jobs(start.accounts, seen, to_enable), start.stuck)
  enabled = start.accounts.count(account => account.is_enabled)
  quota = Quota.new(
    limit: quotas.most_disablings(policy.max_disable, enabled),
    due: count_due(jobs, seen, start.earlier, policy, start.stuck, read_clock()),
  )
  if quota.is_exceeded() { log.add(:too_many(quota.due, quota.limit)) }

  Plan { jobs, done: 0, quota, seen, earlier: start.earlier, policy }
}

// Returns the next change to make, or none after the last. It logs the holds that come before it.
pub fn Plan.next_order(edit self, edit log: RunLog) -> Order? {
  // A job calls for the order, until it expires.
  claim if succeeds and result is some(order) {
    every now: MonotonicTime {
      if now < order.expires { @calls_for(order.request, now) }
    }
  }

  // A disabling needs room in the quota, and uses it.
  claim if succeeds and result is some(order) and order.request is :disable(_) {
    (old @quota).has_room()
  }

  claim if succeeds {
    @quota.used
      == old @quota.used
        + if result is some(order) and order.request is :disable(_) { 1 } else { 0 }
  }

  // It passes over no job in silence.
  claim if succeeds {
    old @done <= @done
      and (result is not none or @done == @jobs.size)
      and every at in old @done..@done {
        is_settled(@jobs[at], @seen) or result is some(order) and order.request.is_for(@jobs[at])
      }
  }

  while @done < @jobs.size {
    invariant identical(self, Plan { ..old self, done: @done }) and old @done <= @done
    invariant every at in old @done..@done { is_settled(@jobs[at], @seen) }

    decision = @decide(@jobs[@done], read_clock())
    @done += 1
    match decision {
      :leave => {}
      :hold(user, hold) => log.add(:held(user, hold))
      :make(order) => {
        if order.request is :disable(_) { @quota.spend() }
        return order
      }
    }
  }

  none
}

type Decision = leave | hold(user: Text, Hold) | make(Order)

fn Plan.decide(self, job: Job, now: MonotonicTime) -> Decision {
  match job {
    :account(account) => match verdicts.judge(account, @seen, @earlier, @policy, now) {
      :leave => :leave
      :hold(hold) => :hold(account.user, hold)
      :disable if not @quota.has_room() => :hold(account.user, :over_limit)
      :disable => :make(Order { request: :disable(account), expires: @seen.expires })
    }
    :returner(account, person) if now >= person.expires => :hold(account.user, :expired)
    :returner(account, person) =>
      :make(Order { request: :enable(account), expires: person.expires })
    :person(person) if now >= person.expires => :hold(person.user, :expired)
    :person(person) => :make(Order { request: :create(person.user), expires: person.expires })
  }
}

// Stuck disablings are left out, so that they can't block the others for ever.
fn count_due(
  jobs: [Job],
  seen: Observation,
  earlier: Absences,
  policy: Policy,
  stuck: Stuck,
  now: MonotonicTime,
) -> Size {
  jobs.count(job => {
    job is :account(account)
      and verdicts.judge(account, seen, earlier, policy, now) is :disable
      and stuck.last_try(changes.disabling(account)) is none
  })
}

// ## Terms for the claims

// One of its jobs calls for the request, by answers that are still fresh at this time.
pub spec fn Plan.calls_for(self, request: Request, now: MonotonicTime) -> Bool {
  any job in @jobs {
    request.is_for(job) and match job {
      :account(account) => verdicts.judge(account, @seen, @earlier, @policy, now) is :disable
      :returner(_, person) | :person(person) => now < person.expires
    }
  }
}

pub spec fn Request.is_for(self, job: Job) -> Bool {
  match job {
    :account(account) => self is :disable(ordered) and ordered == account
    :returner(account, _) => self is :enable(ordered) and ordered == account
    :person(person) => self is :create(user) and user == person.user
  }
}

// The job needs no change, or the log says that it was held back.
pub spec fn is_settled(job: Job, seen: Observation) -> Bool {
  match job {
    :account(account) =>
      account.is_enabled == seen.includes(account.user) or was_held_back(account.user)
    :returner(account, _) => was_held_back(account.user)
    :person(person) => was_held_back(person.user)
  }
}

pub spec fn was_held_back(user: Str) -> Bool {
  any RunLog.add(_, event) returned _ { event is :held(name, _) and name == user }
}
