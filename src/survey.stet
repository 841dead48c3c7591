// Reads the directory for one run: it expands the chosen groups, and logs the cycles and the
// missing subgroups that it meets.
import ./answers { Answer, Cache }
import ./directory { Directory }
import ./expansion { Expansion }
import ./names { name_key }
import ./observation { Observation }
import ./run_log { RunLog }
import ./schedule { Schedule }
import ./timing { read_clock, read_date }

// With no groups, everyone would be absent.
pub type Groups = List<Text> where it.size > 0

// The cache is new in each run, so that no two observations share an answer.
pub fn observe(groups: Groups, lifetime: Duration, edit log: RunLog) -> Observation {
  claim if succeeds { has_logged_cycles() }
  claim if succeeds { has_fetched_all(groups) and matches_answers(result) }
  claim before expansion.fetch(group, _) { is_chosen_or_named(group, groups) }
  claim before expansion.fetch(_, cache) { cache.lifetime == lifetime }
  claim before expansion.expand(group, _, _) { groups.has(group) }

  // It has expanded every group. Each expansion is made of this run's answers, so a rule about all
  // of those holds of the expansions too.
  claim if succeeds {
    (every group in groups { expansion.expand(group) returned _ })
      and not any expansion.expand returned expanded { not is_made_of_answers(expanded) }
  }

  claim if succeeds {
    every expansion.expand returned expanded {
      result.expires <= expanded.expires
        and every user in expanded.users { result.people.has(name_key(user)) }
    }
  }

  // An expansion only leaves out groups whose answers came in this run, and are still fresh.
  claim before expansion.expand(_, covered, cache) {
    every group in covered.groups {
      cache.latest(group) is some(answer)
        and expansion.was_fetched(group, answer)
        and last read_clock returned now
        and now < answer.expires
    }
  }

  // Each of its people is in an expansion, and lasts as long as that does.
  claim if succeeds { has_people_of_expansions(result) }

  // Its start is read from the clock before the directory is asked anything.
  claim before Observation.new(started) {
    expansion.fetch never called and last read_date returned now and started == now
  }

  claim before Directory.page(_, _) { Observation.new returned _ }
  claim if succeeds {
    any Observation.new(started) returned _ { result.started == started }
  }

  // Its end is read from the clock after the directory's last answer.
  claim if succeeds { has_ended_at(result.ended) }

  var cache = Cache.new(lifetime), seen = Observation.new(read_date())
  var cycles = Set<List<Text>>(), missing_groups = Set<Text>()
  var schedule = Schedule.new(groups)
  while schedule.next_group(read_clock()) is some(group) {
    invariant schedule.chosen == groups
    invariant every done in groups[..min(schedule.done, groups.size)] {
      expansion.expand(done) returned _
    }

    invariant schedule.covered.is_true_of(cache)
    invariant every expansion.expand returned expanded {
      seen.expires <= expanded.expires
        and every user in expanded.users { seen.people.has(name_key(user)) }
    }

    invariant has_people_of_expansions(seen)
    invariant not any expansion.expand returned expanded { not is_made_of_answers(expanded) }
    invariant schedule.covered.is_empty()
      or any expansion.fetch returned answer { answer.expires <= schedule.covered.expires }

    invariant cache.lifetime == lifetime
    invariant has_fetched_all(groups[..min(schedule.done, groups.size)])
    invariant matches_answers(seen)
    invariant every kept: Text, answer: Answer {
      if cache.holds(kept, answer) { expansion.was_fetched(kept, answer) }
    }

    invariant has_logged_cycles() and every cycle in cycles { has_logged_cycle(cycle) }
    invariant has_ended_at(seen.ended)

    prove schedule.covered.is_true_of(cache)
    expanded = expansion.expand(group, schedule.covered, edit cache)
    prove schedule.covered.is_true_of(cache) and expanded.continues(schedule.covered, cache)
    prove every kept: Text, answer: Answer {
      if cache.holds(kept, answer) { expansion.was_fetched(kept, answer) }
    }

    prove every known: Text {
      if expanded.accounts_for(known, schedule.covered) {
        cache.latest(known) is some(answer) and expansion.was_fetched(known, answer)
      }
    }

    prove every known in expanded.groups {
      if cache.latest(known) is some(answer) and answer.members is some(members) {
        every subgroup in members.groups { expanded.accounts_for(subgroup, schedule.covered) }
      }
    }

    prove every known: Text {
      if expanded.accounts_for(known, schedule.covered) { expansion.fetch(known) returned _ }
    }

    prove every expansion.fetch returned answer {
      is_counted(answer, seen) or expanded.has_taken_in(answer, schedule.covered)
    }

    prove is_made_of_answers(expanded)
    now = read_clock()
    spec seen_before = seen
    seen.add(expanded.users, expanded.expires, ended: read_date())
    prove every answer: Answer {
      if is_counted(answer, seen_before) { is_counted(answer, seen) }
    }

    prove every answer: Answer {
      if expanded.has_taken_in(answer, schedule.covered) { is_counted(answer, seen) }
    }

    prove every expansion.fetch returned answer { is_counted(answer, seen) }
    prove matches_answers(seen)

    if schedule.must_repeat_turn(expanded, now) {
      schedule.repeat_turn()
    } else {
      schedule.end_turn(expanded)
      if schedule.needs_second_round() { schedule.begin_second_round(cache, now) }
    }

    for done, cycle in expanded.cycles {
      invariant every known in cycles { has_logged_cycle(known) }
      invariant every known in expanded.cycles[..done] { has_logged_cycle(known) }

      if cycles.add(cycle) { log.add(:cycle(cycle)) }
    }

    for missing in expanded.missing_groups {
      if missing_groups.add(missing) { log.add(:missing_group(missing)) }
    }
  }

  seen
}

// ## Terms for the claims

// The directory has answered for each of these groups, and for every subgroup that it has named.
pub spec fn has_fetched_all(groups: [Text]) -> Bool {
  (every group in groups {
    any expansion.fetch(asked) returned answer { asked == group and answer.members is not none }
  })
    and not any expansion.fetch returned answer {
      answer.members is some(members)
        and any subgroup in members.groups { expansion.fetch(subgroup) never returned _ }
    }
}

pub spec fn is_chosen_or_named(group: Text, groups: [Text]) -> Bool {
  groups.has(group) or any expansion.fetch returned answer { answer.has_subgroup(group) }
}

// This date was read from the clock after every answer that the directory has given.
pub spec fn has_ended_at(date: Moment) -> Bool {
  (after expansion.fetch returned _ { read_date returned _ })
    and last read_date returned now
    and date == now
}

// Each of its people is in an answer that lasts at least as long, and it only expires once one has.
spec fn is_made_of_answers(expanded: Expansion) -> Bool {
  (every user in expanded.users {
    any expansion.fetch returned answer {
      answer.has_user(user) and expanded.expires <= answer.expires
    }
  }) and any expansion.fetch returned answer { answer.expires <= expanded.expires }
}

spec fn has_people_of_expansions(seen: Observation) -> Bool {
  every _, person in seen.people {
    any expansion.expand returned expanded {
      expanded.users.has(person.user) and expanded.expires == person.expires
    }
  }
}

// The observation has the people of the directory's answers and no others, and doesn't outlast
// them.
spec fn matches_answers(seen: Observation) -> Bool {
  (every expansion.fetch returned answer { is_counted(answer, seen) })
    and every _, person in seen.people {
      any expansion.fetch returned answer {
        answer.has_user(person.user) and person.expires <= answer.expires
      }
    }
}

spec fn is_counted(answer: Answer, seen: Observation) -> Bool {
  seen.expires <= answer.expires
    and if answer.members is some(members) {
      every user in members.users { seen.people.has(name_key(user)) }
    }
}

spec fn has_logged_cycle(cycle: [Text]) -> Bool {
  any RunLog.add(_, event) returned _ { event is :cycle(groups) and groups == cycle }
}

pub spec fn has_logged_cycles() -> Bool {
  not any expansion.expand returned expanded {
    any cycle in expanded.cycles { not has_logged_cycle(cycle) }
  }
}
