# Notes

## Open questions
- **Should a try count as a stuck change's last if other failures left it too little time?** Strictly
  by the last try, a change that hangs can leave the next one the last moment of the lifetime in
  every run, which breaks rule 9. So such a try doesn't count, as README.md says. A change that needs
  more than half of the time that a run has for changes can still be cut off in every run, and needs
  a longer `--lifetime`.

## Rules that must always hold
1. Nobody loses their account until two runs in a row have read the whole directory afresh and not
   found them.
2. Nobody loses their account while a current expansion of any group includes them.
3. Nothing that the directory said is used after its lifetime.
4. Expansion always finishes, with everyone in the group at any depth and nobody else.
5. Every group that is in a cycle is named in the log.
6. Only people in the chosen groups get an account.
7. Every account that is changed or held back is in the log.
8. The first and last absences that disable an account rest on answers at least a lifetime apart.
9. Changes that the app keeps failing never keep another change waiting for ever.
10. No change is made just because an earlier run wanted it.

## Other rules
- A run that is killed, or stops with exit code 3, starts every account's count again. The exception
  is one that couldn't lock, read or clear the state, since that never asks the directory.
- An account's count starts again if the app gives it another user. It also does if absences.json is
  from a version that didn't record users, or that dated an absence by its run's start.
- A run that comes too soon holds the account back, and neither restarts its count nor moves its
  date. But a date in the future, after the clock was set back, is replaced by this run's.
- The time between runs goes by the machine's date, so setting that forward shortens it.
- If any group or subgroup can't be read, the run changes nothing. A chosen group that doesn't exist
  counts as unreadable, but a subgroup that doesn't exist is logged and taken as empty.
- A group that takes longer than the lifetime to expand counts as unreadable, and so does a list of
  accounts that takes that long to read.
- If any of a run's expansions has expired by the time that the last is done, nobody counts as absent.
- There's no limit on the time between two runs in a row.
- There's no ceiling on disablings. A partial answer in two runs in a row can't be told from a real
  departure, and that includes everyone in a subgroup that the directory twice says doesn't exist.
- No account is enabled again. If its owner is back in a group, each run lists it as held back.
- A damaged absences.json or stuck.json stops every run until it's removed.
- User names match whatever their case, Unicode composition or surrounding spaces. Group names are
  passed on as they are.
- Cycles that share a group are logged as one, with the names sorted.
- One change that fails doesn't stop the others in its run, unless it uses up the lifetime.
- A change stays stuck through runs that hold it back, for lack of time or any other reason. A run
  in which nobody counts as absent, because an expansion expired, only unsticks what it makes.
- A stuck disabling is of one account with one user, so it ends if the account gets another user.
- A creation that the app answers with 409 isn't stuck.
- A run that is killed forgets which of its own changes got stuck. One that loses its log doesn't.
- A change is logged before it's sent, and again with its outcome. If the log can't be written, the
  run stops. One that can't write its first line leaves the state as it was.
- A request is tried up to three times, for up to 30 s each. One page of a list may be up to 1 GiB.
