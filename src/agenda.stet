// Lists what a run has to deal with, and puts it in order. It uses no ports.
import unicode { name_key }
import ./app { Account }
import ./changes { Change, Stuck }
import ./observation { Observation, Person }

// An account that is out of step with the directory, or a person who has no account.
pub type Job = account(Account) | person(Person)

// The accounts come first. If the lifetime is too short for every change, taking access away is the
// more urgent.
pub fn find_jobs(accounts: [Account], seen: Observation) -> List<Job> {
  claim every job in result { is_from(job, accounts, seen) }
  claim covers(result, accounts, seen)

  var jobs = List<Job>()
  for account in accounts {
    if account.is_enabled != seen.includes(account.user) { jobs.push(:account(account)) }
  }

  has_account = Set.of(accounts.map(account => name_key(account.user)))
  for key, person in seen.people {
    if not has_account.has(key) { jobs.push(:person(person)) }
  }

  jobs
}

// The changes that the accounts and the directory call for, whether or not they're due yet.
pub fn called_for(accounts: [Account], seen: Observation) -> Set<Change> {
  Set.of(find_jobs(accounts, seen).filter_map(job => job.change()))
}

fn Job.change(self) -> Change? {
  match self {
    :account(account) => if account.is_enabled { changes.disabling(account) } else { none }
    :person(person) => changes.creation(person.user)
  }
}

// Moves the jobs whose changes are stuck to the end, with the one tried longest ago first.
pub fn in_order(take jobs: List<Job>, stuck: Stuck) -> List<Job> {
  claim is_permutation(result, old jobs)

  jobs.sort_by(job => place(job, stuck))
  jobs
}

fn place(job: Job, stuck: Stuck) -> Int {
  change = job.change() else return -1
  stuck.last_try(change) else -1
}

// ## Terms for the claims

pub spec fn is_from(job: Job, accounts: [Account], seen: Observation) -> Bool {
  match job {
    :account(account) => accounts.has(account)
    :person(person) => any _, known in seen.people { known == person }
  }
}

// There's a job for each account that is out of step, and for each person who has none.
pub spec fn covers(jobs: [Job], accounts: [Account], seen: Observation) -> Bool {
  (every account in accounts {
    account.is_enabled == seen.people.has(name_key(account.user)) or jobs.has(:account(account))
  })
    and every key, person in seen.people {
      accounts.any(account => name_key(account.user) == key) or jobs.has(:person(person))
    }
}
