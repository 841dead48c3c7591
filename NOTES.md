# Notes

## Rules that must always hold
1. Nobody loses their account until two real runs in a row have read the whole directory afresh and
   not found them, with answers at least a lifetime apart. A run that finds them in between, on any
   page of any group, breaks the row. That includes a dry run, whichever groups it was given, though
   being absent in a dry run never counts.
2. Nobody loses their account while a current expansion of any group includes them.
3. Nothing that the directory said is used after its lifetime, so an answer whose `Age` is a
   lifetime or more never counts as an absence, or leads to a change. Such an answer does still end
   the absence of someone that a dry run finds in it, since that can only put off a disabling.
4. Expansion always finishes, with everyone in the group at any depth and nobody else.
5. The log names every group that is in a cycle, and every account that is changed or held back.
6. Only people in the chosen groups get an account.
7. An account is only enabled if this program disabled it, for the same user, and a current
   expansion includes that user.
8. Changes that the app keeps failing never keep another change waiting for ever.
9. No change is made just because an earlier run wanted it.
10. A run never sends disablings for more accounts than its limit.
11. A dry run never asks the app to change anything.

## Other rules
These are the ones that neither SPEC.md nor README.md gives.

Counting absences:
- Any real run that is killed, or stops with exit code 3, starts every account's count again, unless
  it got as far as saving its own absences. One that can't write its first line, or can't lock, read
  or clear the state, keeps every count, since it never asks the directory.
- The absences in absences.json don't count if it's from a version that didn't record users, or that
  dated an absence by its run's start.
- If any of a run's expansions has expired by the time that the last is done, nobody counts as
  absent, and the run only unsticks the changes that it makes.
- After the clock is set back, an absence with a date in the future gets this run's date. An account
  whose disabling has one is held back and not enabled, since its age is unknown.

Reading the servers:
- A request is tried up to three times, for up to 30 s each. One page of a list may be up to 1 GiB.
- A chosen group that doesn't exist counts as unreadable. A subgroup that doesn't exist is logged.
- An answer with several `Age` headers is too old if any of them is. If a request is tried again,
  only the last try's `Age` counts.
- A group that shares a subgroup with an earlier one is expanded once more, with a new lifetime to
  do it in, if the earlier answers expire while it's being read. So sharing can slow down a run that
  outlasts its lifetime.
- Cycles that share a group are logged as one, with the names sorted.
- User names match whatever their Unicode composition or surrounding spaces, but accents tell them
  apart. Group names are passed on as they are.
- A user name from the directory that is empty, or only whitespace such as spaces and tabs, counts
  as not listed. An account with such a name is absent like any other.

Making changes:
- One change that fails doesn't stop the others in its run, unless it uses up the lifetime.
- An account whose answers have expired when its turn comes is held back as expired, even if the
  limit would have spared it too.
- A change stays stuck through runs that hold it back, for lack of time or any other reason. A stuck
  disabling or enabling ends if the account gets another user. A creation that the app answers with
  409 isn't stuck.
- A run stops if its log can't be written, which includes a closed pipe.

The state folder:
- Of the accounts that the program may enable, a killed run can only forget those that it disabled
  or was due to enable. A run that exits with 3, or loses its log, forgets none that are still the
  program's. One that loses its log also still saves which changes are stuck.
- A damaged absences.json, stuck.json or disabled.json stops every run until it's removed.
- Every run keeps the owner, group and mode of the state's files, unless the system refuses to set
  them, as when a user other than root saves someone else's file.

Dry runs:
- A page that can't be used, such as a 206 or one with no `groups`, still ends the absences of its
  `users`. An error's body, or one that isn't whole JSON, lists nobody.
- A dry run that has found an absent person and can't save exits with 3, and may start every
  account's count again. If it can't write to the state at all, that person's absence stays. It may
  leave absences.json under the name absences.erased, whose contents never count, until the next
  save moves it back.
- A dry run can't show whether a real run could save, or would run out of time. It saves nothing if
  it has nothing to drop, though it does create the state folder, and it takes changes to need no
  time.
- A dry run lets other runs in once it has read the directory, before it logs its changes.
