// Says which of the chosen groups to expand next, and what that can leave out, so that a subgroup
// isn't walked again for each group that holds it. It uses no ports.
//
// The first round takes the groups in the order given. It finds everyone, but may give some of them
// too little time. A person's account may be created or enabled until the last expansion that
// includes them expires, and an expansion that leaves their subgroup out doesn't extend that.
//
// Say that eng and ops both hold helpdesk, and that the answer for eng is the oldest. The people in
// helpdesk should last as long as the expansion of ops, but were only counted in that of eng.
//
// So if anything was left out, a second round goes through the groups again, beginning with the one
// that lasts longest. Each shared subgroup is then counted in the best expansion that holds it.
// That round's answers come from the cache.
import ./answers { Cache }
import ./coverage { Coverage }
import ./expansion { Expansion }

pub type Schedule {
  pub readonly chosen: List<Text>,
  second_round: List<Text>,
  // How many groups have had their turn, in both rounds.
  pub readonly done: Size,
  pub readonly covered: Coverage,
  has_left_out: Bool,
}
  claim every group in @second_round { @chosen.has(group) }

pub fn Schedule.new(take chosen: List<Text>) -> Schedule {
  Schedule { chosen, second_round: [], done: 0, covered: Coverage.new(), has_left_out: false }
}

// Returns the group to expand, with `covered` left out, or none after the last.
pub fn Schedule.next_group(edit self, now: MonotonicTime) -> Text? {
  // Each chosen group has its turn, and no other group does.
  claim if @done < @chosen.size { result == @chosen[@done] }
  claim if result is some(group) { @chosen.has(group) }
  claim @chosen == old @chosen and @done == old @done

  // Nothing is left out after its lifetime.
  claim @covered.is_empty() or identical(@covered, old @covered) and now < @covered.expires

  if now >= @covered.expires { @covered = Coverage.new() }
  @chosen.get(@done) else @second_round.get(@done - @chosen.size)
}

// Whether what an expansion left out has expired while it was being made.
pub fn Schedule.must_repeat_turn(self, expanded: Expansion, now: MonotonicTime) -> Bool {
  expanded.has_left_out and now >= @covered.expires
}

// Gives the same group one more turn, with nothing left out.
pub fn Schedule.repeat_turn(edit self) { @covered = Coverage.new() }

// Goes on to the next group, which can leave out what this one's expansion went through.
pub fn Schedule.end_turn(edit self, expanded: Expansion) {
  claim @chosen == old @chosen and @done == old @done + 1
  claim @covered.expires == min(old @covered.expires, expanded.expires)
  claim every cache: Cache {
    if (old @covered).is_true_of(cache) and expanded.continues(old @covered, cache) {
      @covered.is_true_of(cache)
    }
  }

  @covered.add(expanded)
  @has_left_out = @has_left_out or expanded.has_left_out
  @done += 1
}

pub fn Schedule.needs_second_round(self) -> Bool { @done == @chosen.size and @has_left_out }

pub fn Schedule.begin_second_round(edit self, cache: Cache, now: MonotonicTime) {
  claim @covered.is_empty()

  @second_round = longest_lasting_first(@chosen, cache, now)
  @covered = Coverage.new()
}

// Leaves out the groups whose expansions have expired.
fn longest_lasting_first(groups: [Text], cache: Cache, now: MonotonicTime) -> List<Text> {
  claim every group in result { groups.has(group) }

  expires = expiry_times(cache)
  groups.filter(group => now < expires[group]).sorted_by(group => now - expires[group])
}

// Returns when each group's whole expansion expires, which is with the oldest answer below it.
fn expiry_times(cache: Cache) -> Map<Text, MonotonicTime> {
  var holders = Map<Text, List<Text>>()
  for entry in cache.entries() {
    members = entry.value.members else continue
    for subgroup in members.groups { holders.get_or_insert(subgroup, []).push(entry.key) }
  }

  var expires = Map<Text, MonotonicTime>()
  for oldest in cache.entries().sorted_by(entry => entry.value.expires) {
    var above: List<Text> = [oldest.key]
    while above.pop() is some(group) {
      if expires.has(group) { continue }
      expires[group] = oldest.value.expires
      if holders.get(group) is some(parents) { above.extend(parents) }
    }
  }

  expires
}
