// What a real run and a dry run both do before they ask the directory anything.
import error
import tasks
import ./app { Account, App }
import ./changes { Stuck }
import ./ledgers { Ledger }
import ./service { no_answer }
import ./state { State }
import ./verdicts { Absences }

pub data Opening {
  stuck: Stuck,
  // The absences that the last run left.
  earlier: Frozen<Absences>,
  accounts: List<Account>,
  // The accounts that are still the program's to enable.
  ledger: Ledger,
}

pub data AccountsUnreadable { reason: error.Error }

pub AccountsUnreadable is Shown {
  fn text(self) -> LogLine { "can't list the app's accounts: {@reason}" }
}

// Reads the state, and lists the accounts. They come before the directory, so that listing them
// doesn't use up its answers' lifetime.
//
// A real run's `get_absences` also erases them, so it's only called once the other files are known
// to be sound.
pub fn read(
  folder: State,
  lifetime: Duration,
  get_absences: fn() -> Absences fails state.Failure,
) -> Opening {
  stuck = folder.read_stuck()
  last_ledger = folder.read_ledger()
  earlier = Frozen.of(get_absences())
  accounts = list_accounts(lifetime)
  ledger = forget_changed(folder, last_ledger, accounts)
  Opening { stuck, earlier, accounts, ledger }
}

// It gives up after one lifetime, since other runs are locked out for as long as it goes on.
fn list_accounts(lifetime: Duration) -> List<Account> {
  claim if succeeds {
    last App.accounts returned :listed(accounts) and result == accounts
  }

  tasks.limit_waits(lifetime, () => match App.accounts() {
    :listed(accounts) => accounts
    _ if tasks.is_canceled() => {
      fail AccountsUnreadable { reason: error.other("it took longer than the lifetime") }
    }
    :failed(reason) => fail AccountsUnreadable { reason }
    :timed_out | :canceled | :malformed => fail AccountsUnreadable { reason: no_answer() }
  })
}

// Returns the accounts that are still the program's. That's saved at once, since the directory may
// turn out to be unreadable.
fn forget_changed(folder: State, ledger: Ledger, accounts: [Account]) -> Ledger {
  claim if succeeds {
    every id, entry in result {
      ledger.get(id) == entry and ledgers.is_listed(id, entry, accounts)
    }
  }

  kept = ledgers.still_ours(ledger, accounts)
  if kept.size < ledger.size { folder.save_ledger(kept) }
  kept
}
