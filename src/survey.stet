// Reads the directory for one run: it expands the chosen groups, and logs the cycles and the
// missing subgroups that it meets.
import ./answers { Answer, Cache }
import ./directory { Directory }
import ./expansion { Expansion }
import ./names { name_key }
import ./observation { Observation }
import ./run_log { RunLog }
import ./schedule { Schedule }
import ./timing { read_clock, read_date }

// With no groups, everyone would be absent.
pub type Groups = List<Text> where it.size > 0

// The cache is new in each run, so that no two observations share an answer.
pub fn observe(groups: Groups, lifetime: Duration, edit log: RunLog) -> Observation {
  // It only asks about the chosen groups and their subgroups, and it asks about all of them.
  claim before expansion.expand(group, _, _) { groups.has(group) }
  claim before expansion.fetch(group, _) { is_chosen_or_named(group, groups) }
  claim if succeeds { has_expanded_all(groups) and has_fetched_all(groups) }

  // Each answer gets this lifetime. An expansion only leaves out groups that this run has gone
  // through, with all that they hold, and whose answers are still fresh.
  claim before expansion.fetch(_, cache) { cache.lifetime == lifetime }
  claim before expansion.expand(_, covered, cache) {
    covered.is_true_of(cache) and every group in covered.groups {
      cache.latest(group) is some(answer)
        and expansion.was_fetched(group, answer)
        and last read_clock returned now
        and now < answer.expires
    }
  }

  // Each expansion is made of this run's answers, so a rule about all of those holds of the
  // expansions too. The result agrees with both.
  claim if succeeds { are_all_made_of_answers() }
  claim if succeeds { matches_answers(result) and matches_expansions(result) }

  // Its start is read from the clock before the directory is asked anything, and its end after the
  // last answer.
  claim before Observation.new(started) {
    expansion.fetch never called and last read_date returned now and started == now
  }

  claim before Directory.page(_, _) { Observation.new returned _ }
  claim if succeeds {
    any Observation.new(started) returned _ { result.started == started }
  }

  claim if succeeds { has_ended_at(result.ended) }

  claim if succeeds { has_logged_cycles() }

  var cache = Cache.new(lifetime), seen = Observation.new(read_date())
  var schedule = Schedule.new(groups), logged = Logged {}
  while schedule.next_group(read_clock()) is some(group) {
    invariant schedule.chosen == groups and cache.lifetime == lifetime
    invariant has_expanded_all(groups[..min(schedule.done, groups.size)])
    invariant has_fetched_all(groups[..min(schedule.done, groups.size)])
    invariant holds_only_fetched(cache)
    invariant schedule.covered.is_true_of(cache)
    invariant schedule.covered.is_empty() or has_answer_expiring_by(schedule.covered.expires)
    invariant are_all_made_of_answers()
    invariant matches_answers(seen) and matches_expansions(seen) and has_ended_at(seen.ended)
    invariant has_logged_cycles() and every cycle in logged.cycles { has_logged_cycle(cycle) }

    expanded = expansion.expand(group, schedule.covered, edit cache)
    proof expansion.has_answer_for_each_subgroup(expanded, schedule.covered, cache)
    prove holds_only_fetched(cache)
    prove every known: Text {
      if cache.latest(known) is some(answer) {
        expansion.was_fetched(known, answer) and expansion.fetch(known) returned _
      }
    }

    prove is_made_of_answers(expanded)

    now = read_clock()
    count(expanded, edit seen)
    prove matches_answers(seen)

    if schedule.must_repeat_turn(expanded, now) {
      schedule.repeat_turn()
    } else {
      schedule.end_turn(expanded)
      if schedule.needs_second_round() { schedule.begin_second_round(cache, now) }
    }

    logged.add(expanded, edit log)
    prove every cycle in logged.cycles { has_logged_cycle(cycle) }
    prove every cycle in expanded.cycles { has_logged_cycle(cycle) }
  }

  seen
}

// Adds an expansion that has just been made to the observation.
fn count(expanded: Expansion, edit seen: Observation) {
  claim every answer: Answer {
    if is_counted(answer, old seen) or expanded.has_people_of(answer) { is_counted(answer, seen) }
  }

  seen.add(expanded.users, expanded.expires, ended: read_date())
}

// The cycles and the missing subgroups that are in the log, since several expansions may meet one.
type Logged { cycles: Set<List<Text>> = Set(), missing_groups: Set<Text> = Set() }

// Logs those of the expansion's that are new.
fn Logged.add(edit self, expanded: Expansion, edit log: RunLog) {
  claim if succeeds {
    every cycle in expanded.cycles { @cycles.has(cycle) }
  }

  claim if succeeds {
    every cycle in @cycles { (old @cycles).has(cycle) or has_logged_cycle(cycle) }
  }

  for cycle in expanded.cycles {
    if @cycles.add(cycle) { log.add(:cycle(cycle)) }
  }

  for missing in expanded.missing_groups {
    if @missing_groups.add(missing) { log.add(:missing_group(missing)) }
  }
}

// ## Terms for the claims

spec fn has_expanded_all(groups: [Text]) -> Bool {
  every group in groups { expansion.expand(group) returned _ }
}

// The directory has answered for each of these groups, and for every subgroup that it has named.
pub spec fn has_fetched_all(groups: [Text]) -> Bool {
  (every group in groups {
    any expansion.fetch(asked) returned answer { asked == group and answer.members is not none }
  })
    and not any expansion.fetch returned answer {
      answer.members is some(members)
        and any subgroup in members.groups { expansion.fetch(subgroup) never returned _ }
    }
}

pub spec fn is_chosen_or_named(group: Text, groups: [Text]) -> Bool {
  groups.has(group) or any expansion.fetch returned answer { answer.has_subgroup(group) }
}

// This date was read from the clock after every answer that the directory has given.
pub spec fn has_ended_at(date: Moment) -> Bool {
  (after expansion.fetch returned _ { read_date returned _ })
    and last read_date returned now
    and date == now
}

spec fn holds_only_fetched(cache: Cache) -> Bool {
  every group: Text, answer: Answer {
    if cache.holds(group, answer) { expansion.was_fetched(group, answer) }
  }
}

spec fn has_answer_expiring_by(time: MonotonicTime) -> Bool {
  any expansion.fetch returned answer { answer.expires <= time }
}

spec fn are_all_made_of_answers() -> Bool {
  not any expansion.expand returned expanded { not is_made_of_answers(expanded) }
}

// Each of its people is in an answer that lasts at least as long, and it only expires once one has.
spec fn is_made_of_answers(expanded: Expansion) -> Bool {
  has_answer_expiring_by(expanded.expires) and every user in expanded.users {
    any expansion.fetch returned answer {
      answer.has_user(user) and expanded.expires <= answer.expires
    }
  }
}

// The observation has the people of the expansions and no others, and doesn't outlast them.
spec fn matches_expansions(seen: Observation) -> Bool {
  (every expansion.expand returned expanded {
    seen.expires <= expanded.expires
      and every user in expanded.users { seen.people.has(name_key(user)) }
  })
    and every _, person in seen.people {
      any expansion.expand returned expanded {
        expanded.users.has(person.user) and expanded.expires == person.expires
      }
    }
}

// The observation has the people of the directory's answers and no others, and doesn't outlast
// them.
spec fn matches_answers(seen: Observation) -> Bool {
  (every expansion.fetch returned answer { is_counted(answer, seen) })
    and every _, person in seen.people {
      any expansion.fetch returned answer {
        answer.has_user(person.user) and person.expires <= answer.expires
      }
    }
}

spec fn is_counted(answer: Answer, seen: Observation) -> Bool {
  seen.expires <= answer.expires
    and if answer.members is some(members) {
      every user in members.users { seen.people.has(name_key(user)) }
    }
}

spec fn has_logged_cycle(cycle: [Text]) -> Bool {
  any RunLog.add(_, event) returned _ { event is :cycle(groups) and groups == cycle }
}

pub spec fn has_logged_cycles() -> Bool {
  not any expansion.expand returned expanded {
    any cycle in expanded.cycles { not has_logged_cycle(cycle) }
  }
}
