// The terms of a real run's claims. Each asks about the calls that the run has made so far. They
// don't use the code that decides, so one slip can't change both a rule and its check.
import ./app { Account, App }
import ./expansion
import ./ledgers { Entry }
import ./names { name_key }
import ./opening
import ./plans
import ./run_log { Action, Event, RunLog }
import ./sending
import ./state
import ./survey
import ./timing { read_clock }
import ./verdicts { Absence, Policy }

// ## Any change

// It's an account as the app listed it, so its user is the one that it had then.
pub spec fn was_listed(account: Account) -> Bool {
  any opening.list_accounts returned accounts { accounts.has(account) }
}

// The log's last line announces this change.
pub spec fn was_just_announced(user: Text, action: Action) -> Bool {
  last RunLog.add(_, event) returned _
    and event is :about_to(announced_user, announced_action)
    and announced_user == user
    and announced_action == action
}

// So an answer that expired while the log made the run wait doesn't count as fresh.
pub spec fn has_read_clock_since_logging() -> Bool {
  after RunLog.add returned _ { read_clock returned _ }
}

// ## Disabling

// The directory has answered for every group and subgroup, all of those answers are still fresh,
// and none has the user.
//
// This goes by the answers themselves, so it holds whatever the cache and the walks made of them.
// The same follows of the expansions, since `survey.observe` claims that each is made of answers.
pub spec fn is_freshly_absent(user: Str, groups: [Text]) -> Bool {
  survey.has_fetched_all(groups)
    and last read_clock returned now
    and every expansion.fetch returned answer {
      now < answer.expires
        and if answer.members is some(members) {
          every member in members.users { name_key(member) != name_key(user) }
        }
    }
}

// The run before found the account absent too, and it had the same user then. That series of
// absences is dated at least a lifetime before this run began to ask.
pub spec fn was_absent_a_lifetime_ago(account: Account, policy: Policy) -> Bool {
  any state.State.take_absences returned earlier {
    earlier.get(account.id) is some(absence)
      and name_key(absence.user) == name_key(account.user)
      and any survey.observe returned seen { seen.started - absence.since >= policy.lifetime }
  }
}

pub spec fn is_not_kept(user: Text, policy: Policy) -> Bool {
  every kept in policy.kept_users { name_key(kept) != name_key(user) }
}

// The limit allows one more disabling than have been sent, and all that the run counted as due.
pub spec fn has_room_to_disable(policy: Policy) -> Bool {
  any opening.list_accounts returned accounts {
    is_allowed(App.disable.calls.size + 1, policy, accounts)
      and any plans.count_due returned due { is_allowed(due, policy, accounts) }
  }
}

// Whether the limit allows this many disablings.
pub spec fn is_allowed(disablings: Int, policy: Policy, accounts: [Account]) -> Bool {
  opaque
  enabled = accounts.count(account => account.is_enabled)
  match policy.max_disable {
    some(:count(count)) => disablings <= count
    some(:percent(percent)) => disablings * 100 <= enabled * percent
    none => disablings <= 10 or disablings * 10 <= enabled
  }
}

// ## Enabling and creating

pub spec fn is_in_fresh_answer(user: Text) -> Bool {
  last read_clock returned now and any expansion.fetch returned answer {
    now < answer.expires and answer.has_key(name_key(user))
  }
}

// This says more than `is_in_fresh_answer`, since an expansion expires with its oldest answer.
pub spec fn is_in_fresh_expansion(user: Text) -> Bool {
  last read_clock returned now and any expansion.expand returned expanded {
    expanded.users.has(user) and now < expanded.expires
  }
}

// The ledger says that this program disabled the account, for the same user, and recently enough.
pub spec fn was_recently_disabled(account: Account, policy: Policy) -> Bool {
  any state.State.read_ledger returned saved {
    saved.get(account.id) is some(entry)
      and name_key(entry.user) == name_key(account.user)
      and any survey.observe returned seen {
        0s <= seen.started - entry.disabled_at < policy.enable_within
      }
  }
}

// So a kill just after its enabling can't leave the account the program's.
pub spec fn is_off_the_saved_ledger(account: Account) -> Bool {
  last state.State.save_ledger(_, left) returned _ and not left.has(account.id)
}

// ## What is saved

pub spec fn is_of_listed_account(id: Text, absence: Absence) -> Bool {
  any opening.list_accounts returned accounts {
    any account in accounts { account.id == id and account.user == absence.user }
  }
}

// The absence keeps the date that it had, or is dated after the directory's last answer.
pub spec fn is_rightly_dated(id: Text, absence: Absence) -> Bool {
  any state.State.take_absences returned earlier {
    survey.has_ended_at(absence.since)
      or earlier.get(id) is some(first) and absence.since == first.since
  }
}

// The entry was in the ledger already, and the app lists its account as the program left it.
pub spec fn is_still_ours(id: Text, entry: Entry) -> Bool {
  (any state.State.read_ledger returned saved { saved.get(id) == entry })
    and any opening.list_accounts returned accounts { ledgers.is_listed(id, entry, accounts) }
}

// ## The log

// A change is only logged as made if the app confirmed it, and only as failed if it had no effect.
pub spec fn is_true_to_the_app(event: Event) -> Bool {
  match event {
    :created(user) => last App.create(user) returned :created
    :exists(user) => last App.create(user) returned :exists
    :disabled(user) => last App.disable(account) returned :disabled and account.user == user
    :enabled(user) => last App.enable(account) returned :enabled and account.user == user
    :failed(user, :create, _) => {
      last App.create(user) returned :failed(reason) and reason.had_no_effect()
    }
    :failed(user, :disable, _) => {
      last App.disable(account) returned :failed(reason)
        and reason.had_no_effect()
        and account.user == user
    }
    :failed(user, :enable, _) => {
      last App.enable(account) returned :failed(reason)
        and reason.had_no_effect()
        and account.user == user
    }
    else => true
  }
}

// For each account that is out of step, and each person who has none, the run has sent a change or
// logged that it held one back.
pub spec fn has_dealt_with_everyone() -> Bool {
  any opening.list_accounts returned accounts {
    any survey.observe returned seen {
      sending.has_dealt_with_accounts(accounts, seen)
        and sending.has_dealt_with_people(accounts, seen)
    }
  }
}
