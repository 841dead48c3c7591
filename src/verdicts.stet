// Decides what happens to an account. It uses no ports.
import ./app { Account }
import ./names { name_key }
import ./observation { Observation }
import ./quotas { Limit }

pub const default_enable_within = 7 * 24h

pub data Policy {
  // How long an answer from the directory may be used.
  lifetime: Duration,
  // The users whose accounts are never disabled, such as the app's own administrator.
  kept_users: List<Text> = [],
  // How many accounts a run may disable, or none for the default.
  max_disable: Limit? = none,
  // How long after its disabling an account may be enabled again.
  enable_within: Duration = default_enable_within,
}

// `user` is who was looked for, and `since` is when the first run in the unbroken series that
// didn't find them had its last answer from the directory.
pub data Absence { user: Text, since: Moment }

// The accounts that a run found absent, by id.
pub type Absences = Map<Text, Absence>

pub type Verdict = leave | disable | hold(Hold)

pub table Hold     | reason: LogLine {
  first_absence    | "absent for the first time"
  too_soon         | "absent again, but less than a lifetime after the first time"
  expired          | "the directory's answers expired first"
  kept             | "absent, but named by --keep"
  over_limit       | "over the limit on disablings"
  already_disabled | "entitled, but the account is disabled, so enable it by hand"
}

// `earlier` has the absences of the run just before this one.
pub fn judge(
  account: Account,
  seen: Observation,
  earlier: Absences,
  policy: Policy,
  now: MonotonicTime,
) -> Verdict {
  claim (result is :disable)
    == (account.is_enabled
      and not seen.includes(account.user)
      and now < seen.expires
      and policy.kept_users.all(user => name_key(user) != name_key(account.user))
      and earlier.get(account.id) is some(absence)
      and name_key(absence.user) == name_key(account.user)
      and seen.started - absence.since >= policy.lifetime)

  // An account that is out of step with the directory is never passed over in silence.
  claim (result is :leave) == (account.is_enabled == seen.includes(account.user))

  if seen.includes(account.user) {
    return if account.is_enabled { :leave } else { :hold(:already_disabled) }
  }

  if not account.is_enabled { return :leave }
  key = name_key(account.user)
  if policy.kept_users.any(user => name_key(user) == key) { return :hold(:kept) }
  if not seen.is_fresh(now) { return :hold(:expired) }
  since = absent_since(account, earlier) else return :hold(:first_absence)
  if seen.started - since < policy.lifetime { :hold(:too_soon) } else { :disable }
}

// Returns the absences for the next run to go by.
pub fn absences(
  accounts: [Account],
  seen: Observation,
  earlier: Absences,
  now: MonotonicTime,
) -> Absences {
  // Only a fresh observation counts against an account, and only one that doesn't include it.
  claim every id, absence in result {
    now < seen.expires
      and not seen.includes(absence.user)
      and accounts.any(account => account.id == id and account.user == absence.user)
  }

  // A series starts with this run, unless the run before missed the same user.
  claim every id, absence in result {
    absence.since == seen.ended
      or earlier.get(id) is some(before)
        and name_key(before.user) == name_key(absence.user)
        and absence.since == before.since
  }

  // Every enabled account that it doesn't include is counted.
  claim every account in accounts {
    if now < seen.expires and account.is_enabled and not seen.includes(account.user) {
      result.has(account.id)
    }
  }

  var absent: Absences = Map()
  if not seen.is_fresh(now) { return absent }

  for account in accounts {
    if not account.is_enabled or seen.includes(account.user) { continue }

    // If the clock has been set back, a time in the future would put off the disabling until then.
    since = min(absent_since(account, earlier) else seen.ended, seen.ended)
    absent[account.id] = Absence { user: account.user, since }
  }

  absent
}

// An absence from before an account was renamed says nothing about the user that it has now.
fn absent_since(account: Account, earlier: Absences) -> Moment? {
  absence = try earlier.get(account.id)
  if name_key(absence.user) == name_key(account.user) { absence.since } else { none }
}
