// Lists what a run has to deal with, and puts it in order. It uses no ports.
import ./app { Account }
import ./changes { Change, Stuck }
import ./ledgers { Ledger }
import ./names { name_key }
import ./observation { Observation, Person }

pub type Job =
  | account(Account)  // an account that is out of step with the directory, and isn't to be enabled
  | returner(Account, Person)  // an account to enable, and its user who is back
  | person(Person)  // a person who has no account

// They come in the order of Job's cases. If the lifetime is too short for every change, taking
// access away is the most urgent. `to_enable` has the accounts that may be enabled.
pub fn find_jobs(accounts: [Account], seen: Observation, to_enable: Ledger) -> List<Job> {
  claim every job in result { is_from(job, accounts, seen, to_enable) }
  claim covers(result, accounts, seen)

  var jobs = List<Job>(), returners = List<Job>()
  for account in accounts {
    match seen.people.get(name_key(account.user)) {
      none => if account.is_enabled { jobs.push(:account(account)) }
      some(person) if ledgers.is_ours(account, to_enable) =>
        returners.push(:returner(account, person))
      some(_) => if not account.is_enabled { jobs.push(:account(account)) }
    }
  }

  jobs.append(returners)
  has_account = Set.of(accounts.map(account => name_key(account.user)))
  for key, person in seen.people {
    if not has_account.has(key) { jobs.push(:person(person)) }
  }

  jobs
}

// The changes that the accounts and the directory call for, whether or not they're due yet.
pub fn called_for(accounts: [Account], seen: Observation, ledger: Ledger) -> Set<Change> {
  Set.of(find_jobs(accounts, seen, ledger).filter_map(job => job.change()))
}

fn Job.change(self) -> Change? {
  match self {
    :account(account) => if account.is_enabled { changes.disabling(account) } else { none }
    :returner(account, _) => changes.enabling(account)
    :person(person) => changes.creation(person.user)
  }
}

// Moves the jobs whose changes are stuck to the end, with the one tried longest ago first.
pub fn in_order(take jobs: List<Job>, stuck: Stuck) -> List<Job> {
  claim is_permutation(result, old jobs)

  jobs.sort_by(job => place(job, stuck))
  jobs
}

fn place(job: Job, stuck: Stuck) -> Int {
  change = job.change() else return -1
  stuck.last_try(change) else -1
}

// ## Terms for the claims

pub spec fn is_from(job: Job, accounts: [Account], seen: Observation, to_enable: Ledger) -> Bool {
  match job {
    :account(account) => accounts.has(account)
    :returner(account, person) => accounts.has(account)
      and ledgers.is_ours(account, to_enable)
      and seen.people.get(name_key(account.user)) == person
    :person(person) => any _, known in seen.people { known == person }
  }
}

// There's a job for each account that is out of step, and for each person who has none.
pub spec fn covers(jobs: [Job], accounts: [Account], seen: Observation) -> Bool {
  (every account in accounts {
    account.is_enabled == seen.people.has(name_key(account.user))
      or jobs.has(:account(account))
      or seen.people.get(name_key(account.user)) is some(person)
        and jobs.has(:returner(account, person))
  })
    and every key, person in seen.people {
      accounts.any(account => name_key(account.user) == key) or jobs.has(:person(person))
    }
}
