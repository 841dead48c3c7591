// The groups that earlier expansions have gone through, and that the next can leave out.
import ./answers { Answer }
import ./directory { Members }

// `expires` is when the oldest of the answers does.
pub type Coverage { pub readonly answers: Map<Text, Answer>, pub readonly expires: MonotonicTime }

pub fn Coverage.new() -> Coverage {
  Coverage { answers: Map(), expires: MonotonicTime.distant_future() }
}

// Adds the answers of an expansion that left these groups out.
pub fn Coverage.add(edit self, answers: Map<Text, Answer>) {
  for group, answer in answers {
    @answers[group] = answer
    @expires = min(@expires, answer.expires)
  }
}

// Returns an answer to use in place of a covered group's own. It has no members, since those have
// been counted, and it lasts no longer than anything that the group may hold.
pub fn Coverage.stand_in(self, group: Str) -> Answer? {
  answer = try @answers.get(group)
  Answer { members: answer.members.map(_ => Frozen.of(Members {})), expires: @expires }
}
