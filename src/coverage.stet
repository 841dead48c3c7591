// The groups that earlier expansions have gone through, and that the next can leave out. It only
// has their names, and their answers stay in the cache.
import ./answers { Cache }
import ./expansion { Expansion }

pub type Coverage {
  pub readonly groups: Set<Text>,
  // Those of them that the directory doesn't have.
  pub readonly missing_groups: Set<Text>,
  // When the oldest of their answers expires.
  pub readonly expires: MonotonicTime,
}

pub fn Coverage.new() -> Coverage {
  claim result.is_empty()

  Coverage { groups: Set(), missing_groups: Set(), expires: MonotonicTime.distant_future() }
}

// Adds the groups of an expansion that left these out.
pub fn Coverage.add(edit self, expanded: Expansion) {
  claim every cache: Cache {
    if (old self).is_true_of(cache) and expanded.continues(old self, cache) { @is_true_of(cache) }
  }

  @groups.extend(expanded.groups)
  @missing_groups.extend(expanded.missing_groups)
  @expires = min(@expires, expanded.expires)
}

// ## Terms for the claims

pub spec fn Coverage.is_empty(self) -> Bool {
  @groups.is_empty() and @missing_groups.is_empty() and @expires == MonotonicTime.distant_future()
}

// The cache has an answer for each covered group, none expires before the coverage does, and all
// that a covered group holds is covered too.
pub spec fn Coverage.is_true_of(self, cache: Cache) -> Bool {
  opaque

  claim if @is_empty() { result }

  (every group in @missing_groups { @groups.has(group) }) and every group in @groups {
    cache.latest(group) is some(answer)
      and @expires <= answer.expires
      and (answer.members is none) == @missing_groups.has(group)
      and if answer.members is some(members) {
        every subgroup in members.groups { @groups.has(subgroup) }
      }
  }
}
