// Keeps track of the accounts that this program has disabled, and so may enable. It uses no ports.
import ./app { Account }
import ./names { name_key }
import ./observation { Observation }

// `disabled_at` is when the app confirmed the disabling.
pub data Entry { user: Text, disabled_at: Moment }

// The accounts that are the program's to enable, by id.
pub type Ledger = Map<Text, Entry>

// Whether the account is still as the program left it.
pub fn is_ours(account: Account, ledger: Ledger) -> Bool {
  not account.is_enabled
    and ledger.get(account.id) is some(entry)
    and name_key(entry.user) == name_key(account.user)
}

// Leaves out the accounts that the app lists as enabled or with another user, or no longer lists.
pub fn still_ours(ledger: Ledger, accounts: [Account]) -> Ledger {
  claim every id, entry in result { ledger.get(id) == entry and is_listed(id, entry, accounts) }

  // It forgets no account that is still the program's.
  claim every account in accounts {
    if is_ours(account, ledger) { result.has(account.id) }
  }

  var kept: Ledger = Map()
  for account in accounts {
    if is_ours(account, ledger) { kept[account.id] = ledger[account.id] }
  }

  kept
}

// Returns the entries that this run is due to enable.
pub fn due(ledger: Ledger, seen: Observation, within: Duration) -> Ledger {
  claim every id, entry in result {
    ledger.get(id) == entry and 0s <= seen.started - entry.disabled_at < within
  }

  var due = copy ledger
  due.retain((_, entry) => seen.includes(entry.user) and is_recent(entry, seen.started, within))
  due
}

pub fn without(take ledger: Ledger, others: Ledger) -> Ledger {
  claim every id, entry in result { (old ledger).get(id) == entry and not others.has(id) }

  ledger.retain((id, _) => not others.has(id))
  ledger
}

// If the clock has been set back, a date in the future doesn't say how old the disabling is.
fn is_recent(entry: Entry, now: Moment, within: Duration) -> Bool {
  0s <= now - entry.disabled_at < within
}

// The app lists the entry's account as disabled, and with the same user.
pub spec fn is_listed(id: Text, entry: Entry, accounts: [Account]) -> Bool {
  any account in accounts {
    account.id == id and not account.is_enabled and name_key(account.user) == name_key(entry.user)
  }
}

test "a disabling is recent for less than the time given, and never with 0s" {
  now = Clock.now()
  aged = [-1000h, -1us, 0s, 1h - 1us, 1h].map(age => Entry { user: "bob", disabled_at: now - age })
  expect aged.map(entry => is_recent(entry, now, 1h)) == [false, false, true, true, false]
  expect not aged.any(entry => is_recent(entry, now, 0s))
}
