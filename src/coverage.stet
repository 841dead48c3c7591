// The groups that earlier expansions have gone through, and that the next can leave out.
import ./answers { Answer }
import ./directory { Members }

// `expires` is when the oldest of the answers does.
pub type Coverage { pub readonly answers: Map<Text, Answer>, pub readonly expires: MonotonicTime }
  claim every _, answer in @answers { @expires <= answer.expires }

pub fn Coverage.new() -> Coverage {
  Coverage { answers: Map(), expires: MonotonicTime.distant_future() }
}

// Adds the answers of an expansion that left these groups out.
pub fn Coverage.add(edit self, answers: Map<Text, Answer>) {
  claim every group, answer in @answers {
    identical(answers.get(group), some(answer))
      or identical((old @answers).get(group), some(answer))
  }

  for group, answer in answers {
    @answers[group] = answer
    @expires = min(@expires, answer.expires)
  }
}

// Returns an answer to use in place of a covered group's own. It has no members, since those have
// been counted, and it lasts no longer than anything that the group may hold.
pub fn Coverage.stand_in(self, group: Str) -> Answer? {
  claim if result is some(answer) { @is_stand_in(group, answer) } else { not @answers.has(group) }

  answer = try @answers.get(group)
  Answer { members: answer.members.map(_ => Frozen.of(Members {})), expires: @expires }
}

// ## Terms for the claims

pub spec fn Coverage.is_stand_in(self, group: Text, answer: Answer) -> Bool {
  @answers.get(group) is some(own)
    and answer.expires == @expires
    and (answer.members is none) == (own.members is none)
    and if answer.members is some(members) {
      members.users.is_empty() and members.groups.is_empty()
    }
}

// These are answers for other groups, and each subgroup that they name is among them or covered.
pub spec fn Coverage.is_continued_by(self, answers: Map<Text, Answer>) -> Bool {
  every group, answer in answers {
    not @answers.has(group)
      and if answer.members is some(members) {
        every subgroup in members.groups { answers.has(subgroup) or @answers.has(subgroup) }
      }
  }
}
