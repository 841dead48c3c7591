// A real run: it reads the accounts and the directory, and brings the accounts into line.
//
// The claims of `run` are the rules that README.md calls proved. promises.stet defines their terms.
import ./agenda
import ./app { App }
import ./directory { Directory }
import ./expansion
import ./ledgers
import ./opening
import ./plans { Plan }
import ./promises
import ./run_log { RunLog }
import ./saving
import ./sending
import ./state
import ./survey { Groups }
import ./timing { read_clock }
import ./verdicts { Policy }

// If this fails with anything but `run_log.Lost` or `saving.NotSaved`, no account has been changed.
pub fn run(groups: Groups, policy: Policy, state_folder: Path, edit log: RunLog) {
  // Reading the directory. The last run's absences are off the disk before this one can learn that
  // they have ended, and each answer comes by `fetch`, whose claims tie it to one call and its
  // time.
  claim before Directory.page(_, _) { state.State.take_absences returned _ }
  claim never uses Directory except [expansion.fetch]
  claim never uses expansion.fetch except [survey.observe]
  claim before survey.observe(_, lifetime, _) { lifetime == policy.lifetime }
  claim before expansion.fetch(group, _) { survey.is_chosen_or_named(group, groups) }
  claim before expansion.expand(group, _, _) { groups.has(group) }

  // Disabling an account.
  claim before App.disable(account) { promises.was_listed(account) }
  claim before App.disable(account) { promises.is_freshly_absent(account.user, groups) }
  claim before App.disable(account) { promises.was_absent_a_lifetime_ago(account, policy) }
  claim before App.disable(account) { promises.is_not_kept(account.user, policy) }
  claim before App.disable(_) { promises.has_room_to_disable(policy) }
  claim before App.disable(account) { promises.was_just_announced(account.user, :disable) }
  claim before App.disable(_) { promises.has_read_clock_since_logging() }

  // Enabling an account.
  claim before App.enable(account) { promises.was_listed(account) and not account.is_enabled }
  claim before App.enable(account) { promises.is_in_fresh_answer(account.user) }
  claim before App.enable(account) { promises.was_recently_disabled(account, policy) }
  claim before App.enable(account) { promises.is_off_the_saved_ledger(account) }
  claim before App.enable(account) { promises.was_just_announced(account.user, :enable) }
  claim before App.enable(_) { promises.has_read_clock_since_logging() }

  // Creating an account.
  claim before App.create(user) { promises.is_in_fresh_expansion(user) }
  claim before App.create(user) { promises.was_just_announced(user, :create) }
  claim before App.create(_) { promises.has_read_clock_since_logging() }

  // What it leaves for the next run.
  claim before state.State.save_absences(_, absences) {
    every id, absence in absences {
      promises.is_of_listed_account(id, absence)
        and promises.is_freshly_absent(absence.user, groups)
        and promises.is_rightly_dated(id, absence)
    }
  }

  claim before state.State.save_ledger(_, ledger) {
    every id, entry in ledger {
      sending.was_disabled(id, entry) or promises.is_still_ours(id, entry)
    }
  }

  // The log never says more than the app did, and that of a run that finishes leaves nothing out.
  claim before RunLog.add(_, event) { promises.is_true_to_the_app(event) }
  claim if succeeds { survey.has_logged_cycles() }
  claim if succeeds { sending.has_logged_outcomes() }
  claim if succeeds { promises.has_dealt_with_everyone() }

  // Once it has sent a change, it can't fail in a way that says that nothing was changed.
  claim if App.disable called or App.enable called or App.create called {
    succeeds or fails run_log.Lost or fails saving.NotSaved
  }

  folder = state.open(state_folder)
  var start = opening.read(folder, policy.lifetime, () => folder.take_absences())
  seen = survey.observe(groups, policy.lifetime, edit log)
  prove every key, person in seen.people {
    any expansion.fetch returned answer { person.expires <= answer.expires and answer.has_key(key) }
  }

  // Answers that have expired can't show that a change is no longer called for.
  if seen.is_fresh(read_clock())
      and start.stuck.keep_only(agenda.called_for(start.accounts, seen, start.ledger)) {
    folder.save_stuck(start.stuck)
  }

  folder.save_absences(verdicts.absences(start.accounts, seen, start.earlier, read_clock()))
  to_enable = ledgers.due(start.ledger, seen, policy.enable_within)
  on_disk = saving.set_aside(folder, start.ledger, to_enable)
  {
    plan = Plan.begin(start, seen, to_enable, policy, edit log)
    sending.make_changes(plan, edit start.ledger, edit start.stuck, edit log)
  } catch lost {
    saving.save_outcomes(folder, start.ledger, on_disk, start.stuck)
    fail lost
  }

  saving.save_outcomes(folder, start.ledger, on_disk, start.stuck)
}
