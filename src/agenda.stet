// Lists what a run has to deal with. It uses no ports.
import unicode { name_key }
import ./app { Account }
import ./observation { Observation, Person }

// An account that is out of step with the directory, or a person who has no account.
pub type Job = account(Account) | person(Person)

// The accounts come first. If the lifetime is too short for every change, taking access away is the
// more urgent.
pub fn jobs(accounts: [Account], seen: Observation) -> List<Job> {
  var found = List<Job>()
  for account in accounts {
    if account.is_enabled != seen.includes(account.user) { found.push(:account(account)) }
  }

  has_account = Set.of(accounts.map(account => name_key(account.user)))
  for key, person in seen.people {
    if not has_account.has(key) { found.push(:person(person)) }
  }

  found
}
