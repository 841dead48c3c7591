# Reviews

## 2027-01-07, at c9abb88
Everything below was seen with the built program, against scripted servers. Saved dates were moved
back to stand in for an hour's wait.

### Bugs
**1. Someone whom the directory lists to a dry run is still disabled by the next partial answer, if
a later page of that group fails.**
- Input: the app has ann and bob, and bob is in eng throughout.
  1. In a real run, eng's answer is partial and has only ann. bob is held back.
  2. In `--dry-run eng`, the first page is `{"users": ["ann", "bob"], "groups": [], "next": "2"}`,
     and the second gives 503. It exits with 3.
  3. In the real run an hour after the first, eng has only ann again.
- Right answer: "held back bob: absent for the first time". The directory listed him between the two
  absences, so they aren't consecutive (SPEC.md, and rule 1 in NOTES.md). README.md says that his
  count starts again if a dry run finds him, and NOTES.md adds "even if it then stops". The program
  does hold him back if step 2 is a real run, or if it's a subgroup that fails and not a page.
- What it did: "disabled bob", with exit code 0. The same happens if the second page hangs and the
  dry run is ended by Ctrl-C.

**2. A dry run that finds an absent person resets the owner and permissions of absences.json.**
- Input: a real run has missed bob and cy, and absences.json belongs to a service user, with mode
  0600. cy comes back, and root makes a dry run on the same state folder, with umask 022.
- Right answer: the file keeps its owner and mode, as it does when root makes a real run. TICKET.md
  says that a dry run mustn't disturb the hourly runs.
- What it did: it exited with 0 and no warning, and left the file as root's, with mode 0644. So the
  list of leavers is no longer private, and the service user can't write it. By `stet doc io.save`,
  each of that user's hourly runs would then stop with exit code 3 until someone mends the file. I
  couldn't run as a second user, so that last step wasn't seen.

### For the owner to decide
README.md or NOTES.md names most of these gaps, but each could hurt someone.

Someone entitled loses access:
- A run for the wrong group counts as everyone's first absence. After a real run for sales, a single
  partial answer for eng disabled bob, who had never left it.
- A subgroup that gives 404 in two runs costs everyone in it their account, up to the limit. With
  the default limit, that was all ten accounts of a small app, with exit code 0.
- A due account that is given to an entitled user during a run is still disabled.
- Someone who comes back has to be enabled by hand if the run that disabled them was then stopped by
  SIGTERM, or the app made the change but answered 500. The same goes if a single list of accounts
  left theirs out, even in a dry run. Later runs hold them back, and exit with 0.

Someone keeps or regains access:
- bob moves from eng to sales, and `--dry-run sales` comes between the hourly runs for eng. All
  three of those held him back as absent for the first time, though TICKET.md says that absences
  keep their dates. This is the open question in NOTES.md.
- Ctrl-C on a dry run that has found an absent person starts every leaver's count again. Finding a
  `--keep` user in another group is enough.
- A dry run that is reading the servers makes the hourly run exit with 3, even after its lifetime if
  it's suspended. So does one whose cycles fill a pipe that nobody reads, but that took a cycle of
  20,000 groups, and one of 3,000 didn't do it.
- An account that is disabled by hand becomes the program's to enable, if that happens during the
  run that was about to disable it. So does one that is enabled and disabled by hand between two
  runs. Both were enabled when their user was back in the group.
- With `weiss` in the group and an account for `weiß`, that account stays, `weiss` gets none, and
  the log says nothing.

### Also tried, with no bug found
- 1,200 random pairs of a dry run and a real run, with cycles, missing subgroups, limits, refused
  changes and changes by hand. Their logs agreed with each other, and the changes with a plain
  model.
- Misspelled and misplaced `--dry-run`, and extreme option values.
- Odd group names, user names and ids, broken JSON, redirects, 409 with various bodies, 429 with
  Retry-After, frequent 503s, and connections that close without notice.
- State files that are empty, cut short or links, a state folder that is a link or is removed during
  a run, eight runs at once, and closed standard streams.
- A chain of 50,000 groups (9 s), 1,000 groups that all hold each other (1 s), 1,000 chosen groups
  that share 100,000 people (26 s), and 100,000 absences with 1,000 `--keep` users (15 s).

Not tried: https, changes of the clock, and a state folder that is full or can't be written.

## 2027-01-07, second review, at 6fb9694
This looked where the review above didn't. The code hasn't changed since, so that review's two bugs
are still open. Everything below was seen with the released program, against scripted servers. Saved
dates were moved to stand in for waits and for changes of the clock.

### Bugs
**1. An entitled person with a Turkish name is disabled if the two servers write it in different
cases.**
- Input: eng has `YILMAZ` throughout, and the app has an enabled account for `Yılmaz`, with a
  dotless ı. The app answers 409 to creating `YILMAZ`. Make two runs, an hour apart.
- Right answer: no change. NOTES.md says that "user names match whatever their case", and README.md
  that names that "differ only in case are one person". `YILMAZ` is `Yılmaz` in capitals, in Turkish
  and by Python's `upper()` too. If the owner would rather keep ı and i apart, both files need to
  name the exception.
- What it did: the second run logged `disabled "Yılmaz"` and "exists YILMAZ", and exited with 0. The
  third left the account disabled, and also exited with 0. An app that accepts the creation ends up
  with a second account, and the first is still disabled. The same happened for `Işık` and `ışık`,
  and for `İpek` and `ipek`.

**2. One cycle among many chosen groups turns a run of a second into one of two minutes.**
- Input: 100,000 people, with names such as `first.last7@example.com`, are in 5,000 teams of 20, and
  every team is on the command line. Each team holds the subgroup helpdesk, and staff holds every
  team. bob has an account and has left. After one run, somebody puts staff in helpdesk.
- Right answer: the next run takes about as long as the first, which took 1.3 s. Shared subgroups
  and cycles are what SPEC.md is about, and there's just one more group to fetch. A dry run for
  staff alone reads the same groups, and finds the same people and the cycle, in 1.2 s.
- What it did: it took 128 s, or 181 s with Cyrillic user names, though it fetched each group once.
  With 2,000 teams it took 40 s in place of 0.6 s. Those answers were right. But with
  `--lifetime 1m` it logged "held back bob: the directory's answers expired first", dropped his
  absence and exited with 1, so he keeps his account. The 26 s in the review above is a milder case.

### For the owner to decide
NOTES.md names or implies most of these, but each could hurt someone.

Someone entitled loses access:
- An old absence never lapses. bob was missed once and then found, and the state folder was restored
  from a backup made between those runs. One partial answer, 30 days later, disabled him.
- If the clock is 15 minutes slow for one run and is then put right, a run straight after it
  disables people. So one sync can count twice.
- An answer from an HTTP cache counts as fresh. Requests have no `Cache-Control`, and two answers
  with `Age: 7200` disabled bob.

Someone keeps or regains access, or doesn't get it:
- If the app's list fails in every other run, no leaver is ever disabled, though the failed runs
  never ask the directory. In six hourly runs, bob was "absent for the first time" three times.
- One real run for the wrong group enables a leaver who is in that group, if the program disabled
  them in the last week.
- If a scheduler's time limit ends each run while one change hangs, the changes behind it wait for
  ever, despite rule 9. Under `timeout 1`, three runs each tried to create bob, and none reached cy.

The log misleads:
- A long dry run that waits in a pager for a lifetime changes its answer partway. With
  `--lifetime 3s` and a reader that waited 4 s, 2,373 of 4,950 creations were "would create", the
  rest were held back as expired, and it exited with 1. The real run after it created all 4,950.
- If the log's file fills in the middle of a line, the next run's first line is joined to it, as in
  "about to createrun started at".

### Also tried, with no bug found
- https with a trusted, an untrusted and a wrongly named certificate, with 3,000 new connections in
  one run, after a kill, and with the program reached through a link.
- 1,470 real and dry runs in which one system call on the disk or the log failed, or failed from
  then on, or the program was killed there. What was saved and the exit codes agreed with NOTES.md,
  and the next run always finished.
- A clock that was set back, by up to 200 years, and both sides of the end of `--enable-within`.
- URLs with a trailing slash, a query or a password, plain http to other hosts, proxy settings, odd
  paths for `--state`, repeated options, and a state folder that is replaced during a run.
- Replies that are chunked, gzipped, not UTF-8, ended by closing the connection, or have a key
  twice. Changes that are answered with 100, 204, 401, 408, 504 or a 201 that is cut short.
- Odd account ids through disabling, saving and enabling. An id that is empty or has a NUL can't be
  disabled, and the run exits with 1.
- A page of exactly 1 GiB (5 s, about 3 GB) and one a byte longer, a group of 50,000 pages (8 s),
  and 1,000,000 absences (4 s).

Not tried: a second user, a real change of the clock, a machine that sleeps, and a power cut.
