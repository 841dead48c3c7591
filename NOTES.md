# Notes

## Open questions
- Should an answer whose `Age` is a lifetime or more end the absences of the people that it lists to
  a dry run? Rule 3 says not to use it, but the directory may have listed them since their absence,
  and then rule 1 protects them. For now it does end them, since that can only put off a disabling.

## Rules that must always hold
1. Nobody loses their account until two runs in a row have read the whole directory afresh and not
   found them. A run that finds them in between, on any page of any group, breaks the row. That
   includes a dry run, whichever groups it was given.
2. Nobody loses their account while a current expansion of any group includes them.
3. Nothing that the directory said is used after its lifetime. An answer whose `Age` is a lifetime
   or more never counts as an absence, or leads to a change.
4. Expansion always finishes, with everyone in the group at any depth and nobody else.
5. Every group that is in a cycle is named in the log.
6. Only people in the chosen groups get an account.
7. Every account that is changed or held back is in the log.
8. The first and last absences that disable an account rest on answers at least a lifetime apart.
9. Changes that the app keeps failing never keep another change waiting for ever.
10. No change is made just because an earlier run wanted it.
11. A run never sends disablings for more accounts than its limit.
12. An account is only enabled if this program disabled it, for the same user, and a current
    expansion includes that user.
13. A dry run never asks the app to change anything.
14. Being absent in a dry run never counts toward a disabling.

## Other rules
- A real run that is killed, or stops with exit code 3, starts every account's count again. The
  exception is one that couldn't lock, read or clear the state, since that never asks the directory.
  And one that gets as far as saving its absences has counted like any other.
- An account's count starts again if the app gives it another user. It also does if absences.json is
  from a version that didn't record users, or that dated an absence by its run's start.
- A run that comes too soon holds the account back, and neither restarts its count nor moves its
  date. But a date in the future, after the clock was set back, is replaced by this run's.
- The time between runs goes by the machine's date, so setting that forward shortens it.
- If any group or subgroup can't be read, the run changes nothing. A chosen group that doesn't exist
  counts as unreadable, but a subgroup that doesn't exist is logged and taken as empty.
- An answer with several `Age` headers is too old if any of them is. If a request is tried again,
  only the last try's `Age` counts.
- A group that takes longer than the lifetime to expand counts as unreadable, and so does a list of
  accounts that takes that long to read.
- A run's time grows with the size of the directory, and not with how many chosen groups share each
  subgroup, as long as it fits in one lifetime.
- A group that shares a subgroup with an earlier one is expanded once more, with a new lifetime to
  do it in, if the earlier answers expire while it's being read.
- If any of a run's expansions has expired by the time that the last is done, nobody counts as absent.
- There's no limit on the time between two runs in a row.
- Within the limit on disablings, a partial answer in two runs in a row can't be told from a real
  departure, and that includes everyone in a subgroup that the directory twice says doesn't exist.
- If more disablings are due than the limit, not counting stuck ones, none is sent. Otherwise stuck
  ones get what the others leave of the limit. An account that the limit spares keeps its absence's
  date, and the run exits with 4.
- An account whose answers have expired when its turn comes is held back as expired, even if the
  limit would have spared it too.
- An account is the program's to enable from when the app confirms its disabling, until the app
  confirms its enabling or a run lists it as enabled, gone or with another user. Age doesn't
  end that.
- It's only enabled within `--enable-within` of the app's confirmation. While that date is in the
  future, after the clock was set back, its age is unknown and it's held back.
- A killed real run may forget the accounts that it disabled or was due to enable, and no others.
  One that exits with 3, or loses its log, forgets none that are still the program's. A closed pipe
  counts as a lost log, and not a kill.
- A run that may have forgotten an account because a save failed says so and exits with 1, even if
  it has sent no change.
- A damaged absences.json, stuck.json or disabled.json stops every run until it's removed.
- User names match whatever their case, Unicode composition or surrounding spaces, and i, I, ı and İ
  are one letter. Other accents tell names apart. Group names are passed on as they are.
- A user name from the directory that is empty, or only whitespace such as spaces and tabs, counts
  as not listed. An account with such a name is absent like any other.
- Cycles that share a group are logged as one, with the names sorted.
- One change that fails doesn't stop the others in its run, unless it uses up the lifetime.
- A change stays stuck through runs that hold it back, for lack of time or any other reason. A run
  in which nobody counts as absent, because an expansion expired, only unsticks what it makes.
- A stuck change keeps its place if it ran out of time, and had less of it than that run's failed
  changes had already taken.
- A stuck disabling or enabling is of one account with one user, so it ends if the account gets
  another user.
- A creation that the app answers with 409 isn't stuck.
- A run that is killed forgets which of its own changes got stuck. One that loses its log doesn't.
- A change is logged before it's sent, and again with its outcome. If the log can't be written, the
  run stops. One that can't write its first line leaves the state as it was.
- A request is tried up to three times, for up to 30 s each. One page of a list may be up to 1 GiB.
- A dry run adds nothing to the state, and leaves the stuck changes alone. It only drops the
  absences of the people that it finds on a page, even if it then stops, and the accounts that it
  lists as no longer the program's to enable.
- A page that can't be used, such as a 206 or one with no `groups`, still ends the absences of its
  `users`. An error's body, or one that isn't whole JSON, lists nobody.
- A dry run that is killed or can't save, after it has found an absent person and before it has
  finished with the directory, may start every account's count again. If it can't write to the state
  at all, that person's absence stays. One that can't save exits with 3.
- Every run keeps the owner, group and mode of the state's files, unless the system refuses to set
  them, as when a user other than root saves someone else's file.
- A dry run that can't save may leave absences.json under the name absences.erased, whose contents
  never count. The next save of the absences moves it back.
- A dry run with nothing to drop saves nothing, so it doesn't show whether a real run could save. It
  does create the state folder.
- A dry run keeps other runs out until it has read the directory, but not while it logs its changes.
  A real run that is kept out exits with 3, and keeps every count.
- A dry run takes changes to need no time, so it can't show that a real run would run out of it.
