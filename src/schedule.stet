// Says which of the chosen groups to expand next, and what that can leave out, so that a subgroup
// isn't walked again for each group that holds it. It uses no ports.
//
// A person lasts as long as the best expansion that has them, but one that is left out stays with
// the first. So if anything was left out, there's a second round, which begins with the expansion
// that lasts longest. Its answers come from the cache.
import ./answers { Answer }
import ./coverage { Coverage }
import ./expansion { Expansion }

pub type Schedule {
  pub readonly chosen: List<Text>,
  second_round: List<Text>,
  // How many groups have had their turn, in both rounds.
  pub readonly done: Size,
  pub readonly covered: Coverage,
  // Each group's latest answer.
  answers: Map<Text, Answer>,
  has_left_out: Bool,
}
  claim every group in @second_round { @chosen.has(group) }

pub fn Schedule.new(take chosen: List<Text>) -> Schedule {
  Schedule {
    chosen,
    second_round: [],
    done: 0,
    covered: Coverage.new(),
    answers: Map(),
    has_left_out: false,
  }
}

// Returns the group to expand, with `covered` left out, or none after the last.
pub fn Schedule.next_group(edit self, now: MonotonicTime) -> Text? {
  // Each chosen group has its turn, and no other group does.
  claim if @done < @chosen.size { result == @chosen[@done] }
  claim if result is some(group) { @chosen.has(group) }
  claim @chosen == old @chosen and @done == old @done

  // Nothing is left out after its lifetime.
  claim @covered.answers.is_empty() or identical(@covered, old @covered) and now < @covered.expires

  if now >= @covered.expires { @covered = Coverage.new() }
  @chosen.get(@done) else @second_round.get(@done - @chosen.size)
}

// Records the expansion of the group that `next_group` returned.
pub fn Schedule.record(edit self, expanded: Expansion, now: MonotonicTime) {
  proved require @covered.is_continued_by(expanded.answers)
  claim @chosen == old @chosen and old @done <= @done <= old @done + 1
  claim every group, answer in @covered.answers {
    identical(expanded.answers.get(group), some(answer))
      or identical((old @covered.answers).get(group), some(answer))
  }

  for group, answer in expanded.answers { @answers[group] = answer }

  // What it left out has expired in the meantime, so it gets one more turn with nothing left out.
  if expanded.has_left_out and now >= @covered.expires {
    @covered = Coverage.new()
    return
  }

  @covered.add(expanded.answers)
  @has_left_out = @has_left_out or expanded.has_left_out
  @done += 1
  if @done == @chosen.size and @has_left_out {
    @second_round = longest_lasting_first(@chosen, @answers, now)
    @covered = Coverage.new()
  }
}

// Leaves out the groups whose expansions have expired.
fn longest_lasting_first(
  groups: [Text],
  answers: Map<Text, Answer>,
  now: MonotonicTime,
) -> List<Text> {
  claim every group in result { groups.has(group) }

  expires = expiry_times(answers)
  groups.filter(group => now < expires[group]).sorted_by(group => now - expires[group])
}

// Returns when each group's whole expansion expires, which is with the oldest answer below it.
fn expiry_times(answers: Map<Text, Answer>) -> Map<Text, MonotonicTime> {
  var holders = Map<Text, List<Text>>()
  for group, answer in answers {
    members = answer.members else continue
    for subgroup in members.groups { holders.get_or_insert(subgroup, []).push(group) }
  }

  var expires = Map<Text, MonotonicTime>()
  for oldest in answers.entry_list().sorted_by(entry => entry.value.expires) {
    var above: List<Text> = [oldest.key]
    while above.pop() is some(group) {
      if expires.has(group) { continue }
      expires[group] = oldest.value.expires
      if holders.get(group) is some(parents) { above.extend(parents) }
    }
  }

  expires
}
