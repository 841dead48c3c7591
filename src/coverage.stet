// The groups that earlier expansions have gone through, and that the next can leave out.
import ./answers { Answer }
import ./cycles { is_round_trip }
import ./directory { Members }

// `expires` is when the oldest of the answers does.
pub type Coverage { pub readonly answers: Map<Text, Answer>, pub readonly expires: MonotonicTime }
  claim every _, answer in @answers { @expires <= answer.expires }
  // All that a covered group holds is covered too.
  claim every _, answer in @answers {
    if answer.members is some(members) {
      every subgroup in members.groups { @answers.has(subgroup) }
    }
  }

pub fn Coverage.new() -> Coverage {
  Coverage { answers: Map(), expires: MonotonicTime.distant_future() }
}

// Adds the answers of an expansion that left these groups out.
pub fn Coverage.add(edit self, answers: Map<Text, Answer>) {
  proved require @is_continued_by(answers)
  claim every group: Text {
    @answers.has(group) == (answers.has(group) or (old @answers).has(group))
  }

  // So no cycle is split between two expansions.
  claim every path: List<Text> {
    if is_round_trip(path) and follows(@answers, path) {
      follows(old @answers, path) or follows(answers, path)
    }
  }

  claim every group, answer in @answers {
    identical(answers.get(group), some(answer))
      or identical((old @answers).get(group), some(answer))
  }

  spec before = @answers
  for group, answer in answers {
    invariant every kept, own in before { identical(@answers.get(kept), some(own)) }
    invariant every kept, own in @answers {
      before.has(kept) or identical(answers.get(kept), some(own))
    }

    @answers[group] = answer
    @expires = min(@expires, answer.expires)
  }

  // No link leads from the old groups to the new, so a round trip stays on one side.
  prove every path: List<Text> {
    if is_round_trip(path) and follows(@answers, path) {
      follows(before, path) or follows(answers, path)
    }
  } by {
    cycles.round_trip_is_level(path.map(group => if before.has(group) { 0 } else { 1 }))
    prove every i in 1..path.size {
      identical(
        @answers.get(path[i - 1]),
        if before.has(path[0]) { before.get(path[i - 1]) } else { answers.get(path[i - 1]) },
      )
    }
  }
}

// Returns an answer to use in place of a covered group's own. It has no members, since those have
// been counted, and it lasts no longer than anything that the group may hold.
pub fn Coverage.stand_in(self, group: Str) -> Answer? {
  claim if result is some(answer) { @is_stand_in(group, answer) } else { not @answers.has(group) }

  answer = try @answers.get(group)
  Answer { members: answer.members.map(_ => Frozen.of(Members {})), expires: @expires }
}

// ## Terms for the claims

pub spec fn Coverage.is_stand_in(self, group: Text, answer: Answer) -> Bool {
  @answers.get(group) is some(own)
    and answer.expires == @expires
    and (answer.members is none) == (own.members is none)
    and if answer.members is some(members) {
      members.users.is_empty() and members.groups.is_empty()
    }
}

// These are answers for other groups, and each subgroup that they name is among them or covered.
pub spec fn Coverage.is_continued_by(self, answers: Map<Text, Answer>) -> Bool {
  every group, answer in answers {
    not @answers.has(group)
      and if answer.members is some(members) {
        every subgroup in members.groups { answers.has(subgroup) or @answers.has(subgroup) }
      }
  }
}

// Whether each group on the path holds the next, according to these answers.
pub spec fn follows(answers: Map<Text, Answer>, path: [Text]) -> Bool {
  every i in 1..path.size {
    answers.get(path[i - 1]) is some(answer) and answer.has_subgroup(path[i])
  }
}
