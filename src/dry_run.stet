// A dry run: it logs what a real run would do now, and changes no account.
import ./app { App }
import ./directory { Directory }
import ./ledgers
import ./opening
import ./plans { Plan }
import ./run_log { RunLog }
import ./sightings { Lookout }
import ./state
import ./survey { Groups }
import ./verdicts { Policy }

pub fn run(groups: Groups, policy: Policy, state_folder: Path, edit log: RunLog) {
  claim App.disable never called and App.enable never called and App.create never called

  // It never adds an absence, or changes one, and it saves nothing else but a smaller ledger.
  claim before state.State.save_absences(_, left) {
    every id, absence in left {
      any state.State.read_absences returned saved {
        saved is some(earlier) and earlier.get(id) == absence
      }
    }
  }

  claim before state.State.save_ledger(_, left) {
    any state.State.read_ledger returned saved {
      any opening.list_accounts returned accounts {
        (every id, entry in left { saved.get(id) == entry }) and every account in accounts {
          if ledgers.is_ours(account, saved) { left.has(account.id) }
        }
      }
    }
  }

  claim never uses files except [
    files.read,
    state.open,
    state.State.erase_absences,
    state.State.save_absences,
    state.State.save_ledger,
  ]

  folder = state.open(state_folder)
  start = opening.read(folder, policy.lifetime, () => folder.read_absences() else Map())
  var lookout = Lookout.new(folder, start.earlier)
  seen = with Directory = edit lookout {
    survey.observe(groups, policy.lifetime, edit log)
  } catch e {
    lookout.finish(start.earlier)
    fail e
  }

  // A long log may wait in a pager, and mustn't keep the hourly runs out while it does.
  lookout.finish(start.earlier)
  to_enable = ledgers.due(start.ledger, seen, policy.enable_within)
  var plan = Plan.begin(start, seen, to_enable, policy, edit log)
  while plan.next_order(edit log) is some(order) { log.add(:would(order.user(), order.action())) }
}
