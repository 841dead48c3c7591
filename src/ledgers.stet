// Keeps track of the accounts that this program has disabled, and so may enable. It uses no ports.
import unicode { name_key }
import ./app { Account }

// `disabled_at` is when the app confirmed the disabling.
pub data Entry { user: Text, disabled_at: Moment }

// The accounts that are the program's to enable, by id.
pub type Ledger = Map<Text, Entry>

// Whether the account is still as the program left it.
pub fn is_ours(account: Account, ledger: Ledger) -> Bool {
  not account.is_enabled
    and ledger.get(account.id) is some(entry)
    and name_key(entry.user) == name_key(account.user)
}

// Leaves out the accounts that the app lists as enabled or with another user, or no longer lists.
pub fn still_ours(ledger: Ledger, accounts: [Account]) -> Ledger {
  var kept: Ledger = Map()
  for account in accounts {
    if is_ours(account, ledger) { kept[account.id] = ledger[account.id] }
  }

  kept
}
