# Reviews

## 2027-01-07, at c9abb88
Everything below was seen with the built program, against scripted servers. Saved dates were moved
back to stand in for an hour's wait.

### Bugs
**1. Someone whom the directory lists to a dry run is still disabled by the next partial answer, if
a later page of that group fails.**
- Input: the app has ann and bob, and bob is in eng throughout.
  1. In a real run, eng's answer is partial and has only ann. bob is held back.
  2. In `--dry-run eng`, the first page is `{"users": ["ann", "bob"], "groups": [], "next": "2"}`,
     and the second gives 503. It exits with 3.
  3. In the real run an hour after the first, eng has only ann again.
- Right answer: "held back bob: absent for the first time". The directory listed him between the two
  absences, so they aren't consecutive (SPEC.md, and rule 1 in NOTES.md). README.md says that his
  count starts again if a dry run finds him, and NOTES.md adds "even if it then stops". The program
  does hold him back if step 2 is a real run, or if it's a subgroup that fails and not a page.
- What it did: "disabled bob", with exit code 0. The same happens if the second page hangs and the
  dry run is ended by Ctrl-C.

**2. A dry run that finds an absent person resets the owner and permissions of absences.json.**
- Input: a real run has missed bob and cy, and absences.json belongs to a service user, with mode
  0600. cy comes back, and root makes a dry run on the same state folder, with umask 022.
- Right answer: the file keeps its owner and mode, as it does when root makes a real run. TICKET.md
  says that a dry run mustn't disturb the hourly runs.
- What it did: it exited with 0 and no warning, and left the file as root's, with mode 0644. So the
  list of leavers is no longer private, and the service user can't write it. By `stet doc io.save`,
  each of that user's hourly runs would then stop with exit code 3 until someone mends the file. I
  couldn't run as a second user, so that last step wasn't seen.

### For the owner to decide
README.md or NOTES.md names most of these gaps, but each could hurt someone.

Someone entitled loses access:
- A run for the wrong group counts as everyone's first absence. After a real run for sales, a single
  partial answer for eng disabled bob, who had never left it.
- A subgroup that gives 404 in two runs costs everyone in it their account, up to the limit. With
  the default limit, that was all ten accounts of a small app, with exit code 0.
- A due account that is given to an entitled user during a run is still disabled.
- Someone who comes back has to be enabled by hand if the run that disabled them was then stopped by
  SIGTERM, or the app made the change but answered 500. The same goes if a single list of accounts
  left theirs out, even in a dry run. Later runs hold them back, and exit with 0.

Someone keeps or regains access:
- bob moves from eng to sales, and `--dry-run sales` comes between the hourly runs for eng. All
  three of those held him back as absent for the first time, though TICKET.md says that absences
  keep their dates. This is the open question in NOTES.md.
- Ctrl-C on a dry run that has found an absent person starts every leaver's count again. Finding a
  `--keep` user in another group is enough.
- A dry run that is reading the servers makes the hourly run exit with 3, even after its lifetime if
  it's suspended. So does one whose cycles fill a pipe that nobody reads, but that took a cycle of
  20,000 groups, and one of 3,000 didn't do it.
- An account that is disabled by hand becomes the program's to enable, if that happens during the
  run that was about to disable it. So does one that is enabled and disabled by hand between two
  runs. Both were enabled when their user was back in the group.
- With `weiss` in the group and an account for `weiß`, that account stays, `weiss` gets none, and
  the log says nothing.

### Also tried, with no bug found
- 1,200 random pairs of a dry run and a real run, with cycles, missing subgroups, limits, refused
  changes and changes by hand. Their logs agreed with each other, and the changes with a plain
  model.
- Misspelled and misplaced `--dry-run`, and extreme option values.
- Odd group names, user names and ids, broken JSON, redirects, 409 with various bodies, 429 with
  Retry-After, frequent 503s, and connections that close without notice.
- State files that are empty, cut short or links, a state folder that is a link or is removed during
  a run, eight runs at once, and closed standard streams.
- A chain of 50,000 groups (9 s), 1,000 groups that all hold each other (1 s), 1,000 chosen groups
  that share 100,000 people (26 s), and 100,000 absences with 1,000 `--keep` users (15 s).

Not tried: https, changes of the clock, and a state folder that is full or can't be written.
