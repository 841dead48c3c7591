// Ends the absences of the people that a dry run finds, and keeps the others as they were.
//
// If a found person's absence stayed, the next run would take it for the first of two in a row. A
// real run prevents that by erasing every absence before it asks, but a dry run that was then
// interrupted would start everyone's count again. So this waits until it has found someone.
import ./directory { Directory }
import ./names { name_key }
import ./state { State }
import ./verdicts { Absences }

// Passes the directory's pages on, and looks in each for the people who were absent. It can't wait
// for a whole group, since the next page may never come.
pub type Lookout {
  folder: State,
  // The `name_key` of each absent user who hasn't been found.
  missing: Set<Text>,
  has_found: Bool,
}

pub fn Lookout.new(take folder: State, earlier: Absences) -> Lookout {
  missing = Set.of(earlier.map((_, absence) => name_key(absence.user)))
  Lookout { folder, missing, has_found: false }
}

pub Lookout is Directory {
  fn page(edit self, group: Str, cursor: Text?) -> Directory.page {
    answer = Directory.page(group, cursor)
    match answer {
      :found(page) => for user in page.members.users { @notice(user) }
      :failed(_, listed) => for user in listed { @notice(user) }
      :missing | :timed_out | :canceled | :malformed => {}
    }

    answer
  }
}

fn Lookout.notice(edit self, user: Str) {
  if not @missing.swap_remove(name_key(user)) or @has_found { return }
  @has_found = true

  // Saving after each page would be too slow when thousands are back, so all are erased until
  // the end. If that fails, `finish` tries the disk again, and reports its failure.
  @folder.erase_absences() catch _ {}
}

// Saves the absences that are left, and lets other runs in. Call it even if the run has failed.
pub fn Lookout.finish(take self, earlier: Absences) {
  if not @has_found { return }

  var rest = copy earlier
  rest.retain((_, absence) => @missing.has(name_key(absence.user)))
  @folder.save_absences(rest)
}
