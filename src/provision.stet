// A real run: it reads the accounts and the directory, and brings the accounts into line.
import ./agenda
import ./app { Account, App }
import ./directory { Directory }
import ./expansion
import ./ledgers
import ./names { name_key }
import ./opening
import ./plans { Plan }
import ./run_log { RunLog }
import ./saving
import ./sending
import ./state
import ./survey { Groups }
import ./timing { read_clock }
import ./verdicts { Policy }

// If this fails with anything but `run_log.Lost` or `saving.NotSaved`, no account has been changed.
pub fn run(groups: Groups, policy: Policy, state_folder: Path, edit log: RunLog) {
  // An account is only disabled once every group has been expanded, and none included its user.
  claim before App.disable(account) {
    (every group in groups { expansion.expand(group) returned _ })
      and every expansion.expand returned expanded {
        every user in expanded.users { name_key(user) != name_key(account.user) }
      }
  }

  // None of those expansions has expired.
  claim before App.disable(_) {
    last read_clock returned now
      and every expansion.expand returned expanded { now < expanded.expires }
  }

  // The run before found the account absent too, and it had the same user then. That series of
  // absences is dated at least a lifetime before this run began to ask.
  claim before App.disable(account) {
    any state.State.take_absences returned earlier {
      earlier.get(account.id) is some(absence)
        and name_key(absence.user) == name_key(account.user)
        and any survey.observe returned seen { seen.started - absence.since >= policy.lifetime }
    }
  }

  // An absence keeps the date that it had, or is dated after the directory's last answer.
  claim before state.State.save_absences(_, absences) {
    every id, absence in absences {
      any state.State.take_absences returned earlier {
        survey.has_ended_at(absence.since)
          or earlier.get(id) is some(first) and absence.since == first.since
      }
    }
  }

  // It's an account as the app listed it, so the user in these claims is the one that it had.
  claim before App.disable(account) {
    any opening.list_accounts returned accounts { accounts.has(account) }
  }

  // The users that it's told to keep are spared.
  claim before App.disable(account) {
    every user in policy.kept_users { name_key(user) != name_key(account.user) }
  }

  // It only leaves an absence for the next run on the same grounds.
  claim before state.State.save_absences(_, absences) {
    every id, absence in absences {
      (every group in groups { expansion.expand(group) returned _ })
        and last read_clock returned now
        and any opening.list_accounts returned accounts {
          any account in accounts {
            account.id == id
              and account.user == absence.user
              and every expansion.expand returned expanded {
                now < expanded.expires
                  and every user in expanded.users { name_key(user) != name_key(account.user) }
              }
          }
        }
    }
  }

  // An account is only created for someone in an expansion that hasn't expired.
  claim before App.create(user) {
    last read_clock returned now and any expansion.expand returned expanded {
      expanded.users.has(user) and now < expanded.expires
    }
  }

  // A run never sends more disablings than its limit, and none if it counted too many as due.
  claim before App.disable(_) {
    any opening.list_accounts returned accounts {
      is_allowed(App.disable.calls.size + 1, policy, accounts)
    }
  }

  claim before App.disable(_) {
    any opening.list_accounts returned accounts {
      any plans.count_due returned due { is_allowed(due, policy, accounts) }
    }
  }

  // An account is only enabled if the ledger says that this program disabled it, for the same user,
  // and recently enough.
  claim before App.enable(account) {
    any state.State.read_ledger returned saved {
      saved.get(account.id) is some(entry)
        and name_key(entry.user) == name_key(account.user)
        and any survey.observe returned seen {
          0s <= seen.started - entry.disabled_at < policy.enable_within
        }
    }
  }

  claim before App.enable(account) {
    not account.is_enabled and any opening.list_accounts returned accounts { accounts.has(account) }
  }

  // One of the directory's answers has its user, and hasn't expired.
  claim before App.enable(account) {
    last read_clock returned now and any expansion.fetch returned answer {
      now < answer.expires and answer.has_key(name_key(account.user))
    }
  }

  // It's off the disk by then, so a kill can't leave it the program's.
  claim before App.enable(account) {
    last state.State.save_ledger(_, left) returned _ and not left.has(account.id)
  }

  // The ledger only gains the accounts whose disabling the app has confirmed, and only keeps those
  // that the app lists as the program left them.
  claim before state.State.save_ledger(_, left) {
    every id, entry in left {
      sending.was_disabled(id, entry)
        or (any state.State.read_ledger returned saved { saved.get(id) == entry })
          and any opening.list_accounts returned accounts { ledgers.is_listed(id, entry, accounts) }
    }
  }

  // Only the chosen groups count.
  claim before expansion.expand(group, _, _) { groups.has(group) }

  // The same rules hold of what the directory said in this run, whatever the cache and the walks
  // made of it. The claims of `fetch` tie each answer to one call of the directory, and its time.
  claim never uses Directory except [expansion.fetch]
  claim before App.disable(account) { is_freshly_absent(account.user, groups) }
  claim before state.State.save_absences(_, absences) {
    every _, absence in absences { is_freshly_absent(absence.user, groups) }
  }

  claim before App.create(user) {
    last read_clock returned now
      and any expansion.fetch returned answer { answer.has_user(user) and now < answer.expires }
  }

  claim before expansion.fetch(_, cache) { cache.lifetime == policy.lifetime }
  claim before expansion.fetch(group, _) { survey.is_chosen_or_named(group, groups) }

  // The clock is read again for each change, after anything that the log made it wait for.
  claim before App.disable(_) {
    after RunLog.add returned _ { read_clock returned _ }
  }

  claim before App.create(_) {
    after RunLog.add returned _ { read_clock returned _ }
  }

  claim before App.enable(_) {
    after RunLog.add returned _ { read_clock returned _ }
  }

  // The last run's absences are off the disk before this one can learn that they have ended.
  claim before Directory.page(_, _) { state.State.take_absences returned _ }

  // Each change is logged just before it's sent.
  claim before App.disable(account) {
    last RunLog.add(_, event) returned _
      and event is :about_to(user, :disable)
      and user == account.user
  }

  claim before App.create(created) {
    last RunLog.add(_, event) returned _ and event is :about_to(user, :create) and user == created
  }

  claim before App.enable(account) {
    last RunLog.add(_, event) returned _
      and event is :about_to(user, :enable)
      and user == account.user
  }

  // The log never says more than the app did.
  claim before RunLog.add(_, event) {
    match event {
      :created(user) => last App.create(user) returned :created
      :exists(user) => last App.create(user) returned :exists
      :disabled(user) => last App.disable(account) returned :disabled and account.user == user
      :enabled(user) => last App.enable(account) returned :enabled and account.user == user
      :failed(user, :create, _) => {
        last App.create(user) returned :failed(reason) and reason.had_no_effect()
      }
      :failed(user, :disable, _) => {
        last App.disable(account) returned :failed(reason)
          and reason.had_no_effect()
          and account.user == user
      }
      :failed(user, :enable, _) => {
        last App.enable(account) returned :failed(reason)
          and reason.had_no_effect()
          and account.user == user
      }
      else => true
    }
  }

  // A run that finishes has logged the outcome of each change.
  claim if succeeds {
    sending.has_logged_creations() and sending.has_logged_disablings()
  }

  claim if succeeds { sending.has_logged_enablings() }

  // It has dealt with each account that is out of step, and with each person who has none.
  claim if succeeds {
    any opening.list_accounts returned accounts {
      any survey.observe returned seen {
        sending.has_dealt_with_accounts(accounts, seen)
          and sending.has_dealt_with_people(accounts, seen)
      }
    }
  }

  // It has logged each cycle of each expansion.
  claim if succeeds { survey.has_logged_cycles() }

  // Once it has sent a change, it can't fail in a way that says that nothing was changed.
  claim if App.disable called or App.enable called or App.create called {
    succeeds or fails run_log.Lost or fails saving.NotSaved
  }

  folder = state.open(state_folder)
  var start = opening.read(folder, policy.lifetime, () => folder.take_absences())
  seen = survey.observe(groups, policy.lifetime, edit log)
  prove every key, person in seen.people {
    any expansion.fetch returned answer { person.expires <= answer.expires and answer.has_key(key) }
  }

  // Answers that have expired can't show that a change is no longer called for.
  if seen.is_fresh(read_clock())
      and start.stuck.keep_only(agenda.called_for(start.accounts, seen, start.ledger)) {
    folder.save_stuck(start.stuck)
  }

  folder.save_absences(verdicts.absences(start.accounts, seen, start.earlier, read_clock()))
  to_enable = ledgers.due(start.ledger, seen, policy.enable_within)
  on_disk = saving.set_aside(folder, start.ledger, to_enable)
  {
    plan = Plan.begin(start, seen, to_enable, policy, edit log)
    sending.make_changes(plan, edit start.ledger, edit start.stuck, edit log)
  } catch lost {
    saving.save_outcomes(folder, start.ledger, on_disk, start.stuck)
    fail lost
  }

  saving.save_outcomes(folder, start.ledger, on_disk, start.stuck)
}

// ## Terms for the claims

spec fn is_freshly_absent(user: Str, groups: [Text]) -> Bool {
  survey.has_fetched_all(groups)
    and last read_clock returned now
    and every expansion.fetch returned answer {
      now < answer.expires
        and if answer.members is some(members) {
          every member in members.users { name_key(member) != name_key(user) }
        }
    }
}

// Whether the limit allows this many disablings.
spec fn is_allowed(disablings: Int, policy: Policy, accounts: [Account]) -> Bool {
  opaque
  enabled = accounts.count(account => account.is_enabled)
  match policy.max_disable {
    some(:count(count)) => disablings <= count
    some(:percent(percent)) => disablings * 100 <= enabled * percent
    none => disablings <= 10 or disablings * 10 <= enabled
  }
}
