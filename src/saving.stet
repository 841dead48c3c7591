// What a real run saves just before it sends its changes, and just after.
import ./changes { Stuck }
import ./ledgers { Ledger }
import ./state

// What the run has done is lost to the next, so this isn't like the state's other failures.
pub type NotSaved = stuck(state.Failure) | ledger(state.Failure) | both(state.Failure)

pub NotSaved is Shown {
  fn text(self) -> LogLine {
    match self {
      :stuck(reason) => "can't save which changes are stuck: {reason}"
      :ledger(reason) => "can't save which accounts it may enable: {reason}"
      :both(reason) =>
        "can't save which changes are stuck, or which accounts it may enable: {reason}"
    }
  }
}

// Takes the accounts that are about to be enabled off the disk, and returns what is left there.
//
// A run may enable an account, and then be killed before it can save. If the account were still in
// the ledger, and someone then disabled it by hand, the next run would undo that.
pub fn set_aside(folder: state.State, ledger: Ledger, to_enable: Ledger) -> Ledger {
  claim if succeeds and not to_enable.is_empty() {
    last state.State.save_ledger(_, left) returned _
      and every id, _ in left { not to_enable.has(id) }
  }

  if to_enable.is_empty() { return ledger }

  rest = ledgers.without(ledger, to_enable)
  folder.save_ledger(rest) catch reason {
    // A save can fail after it has replaced the file, and a run that stops here must forget
    // nothing.
    is_intact = (folder.read_ledger() == ledger) catch _ { false }
    if not is_intact {
      folder.save_ledger(ledger) catch again { fail NotSaved.ledger(again) }
    }

    fail reason
  }

  rest
}

// Each file is saved even if the other can't be.
pub fn save_outcomes(folder: state.State, ledger: Ledger, on_disk: Ledger, stuck: Stuck) {
  if ledger != on_disk {
    folder.save_ledger(ledger) catch reason {
      save_tries(folder, stuck) catch _ { fail NotSaved.both(reason) }
      fail NotSaved.ledger(reason)
    }
  }

  save_tries(folder, stuck)
}

fn save_tries(folder: state.State, stuck: Stuck) {
  if stuck.has_sent {
    folder.save_stuck(stuck) catch reason { fail NotSaved.stuck(reason) }
  }
}
