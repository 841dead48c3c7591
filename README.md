# Directory Group Provisioner
This command keeps the accounts of an internal app in line with the company directory. An IT
administrator chooses some groups, and runs it every hour. It gives an account to everyone in those
groups, at any depth of nesting, even if groups contain each other.

It also disables the accounts of people who have left. The directory sometimes leaves people out
while it syncs, so an account is only disabled once its owner has been absent for two runs in a row.
One run disables only so many accounts, and the program enables an account that it disabled if its
owner comes back.

## Try it
This example needs only Stet and Python 3. [example/stand_in.py](example/stand_in.py) plays both the
directory and the app for as long as the command that it's given runs. In its directory, ann is in
engineering and bob is in oncall, and those two groups contain each other. Its app has accounts for
ann, and for cy, who has left.

Run these commands in the project's folder. They make two runs, with a short lifetime so that the
second needn't wait:

    stet build
    python3 example/stand_in.py sh -c '
      state=$(mktemp -d tmp/state.XXXXXX)
      tmp/main --state $state --lifetime 3s engineering
      sleep 3
      tmp/main --state $state --lifetime 3s engineering
    '

The first run gives bob an account and holds cy back, and the second disables cy:

    run started at 2027-03-01T10:00:00.017007Z
    cycle: engineering oncall
    held back cy: absent for the first time
    about to create bob
    created bob
    run finished
    run started at 2027-03-01T10:00:03.052113Z
    cycle: engineering oncall
    about to disable cy
    disabled cy
    run finished

## Running it every hour
Build it with `stet release`, and keep the folder out/ together. Then run this every hour, from cron
or a timer, with the addresses and tokens of [your own servers](#what-it-asks-of-the-servers):

    export DIRECTORY_URL=https://directory.example DIRECTORY_TOKEN=…
    export APP_URL=https://app.example/admin APP_TOKEN=…
    out/main --state state --keep admin engineering support >> provisioner.log

A URL has to be https, unless it's on the same machine. The run log goes to standard output.
Make a [dry run](#a-dry-run) before the first run, a change of groups or a higher limit.

### Options
- `--state FOLDER` is where a run leaves its absences, its stuck changes and the accounts that it
  may enable, for the next. Give each app its own.
- `--keep USER` spares an account that isn't in the groups, such as the app's own administrator. It
  can be repeated.
- `--max-disable LIMIT` is the most accounts that one run may disable: a whole number, such as `25`
  or `0`, or a whole percentage up to `100%` of the enabled accounts, rounded down. The default is
  the larger of 10 and 10%.
- `--enable-within TIME` is how soon after its disabling an account may be enabled again, since a
  user name may pass to a new employee. The default is `7d`, and `0s` turns enabling off. An older
  account is held back but not forgotten, so a run with a longer time can still enable it.
- `--lifetime TIME` is how long an answer from the directory may be used, 10m by default. Until
  then, a shared subgroup isn't fetched again. After that, changes that rest on it are left to the
  next run. It also keeps two runs from seeing the same sync: a run only disables an account if it
  begins to ask the directory at least one lifetime after the first run that missed the user got its
  last answer.
- `--dry-run` logs what a run with the other options would do now, and changes no account.

Choose a lifetime that is longer than a run. For hourly runs to disable on the second run, the
lifetime plus the time that a run takes to list the accounts and read the directory has to be under
an hour. So if that takes 5 minutes, stay below 55m. Anything below 20m will always do, since the
accounts and the directory get one lifetime each.

### Enabling, and the order of changes
An account is only enabled if the app confirmed this program's disabling of it, and no run has since
enabled it, or found it enabled, gone or with another user. Any other disabled account of someone
entitled is held back, to be enabled by hand.

A run disables accounts first, then enables them, and then creates them. But a change is *stuck*
once the app has refused it or not confirmed it, and stuck changes come after all of the others,
beginning with the one that was last tried longest ago. A change stops being stuck when it's made,
or when a run finds that the account and the directory no longer call for it. Being stuck only
affects the order, and how a disabling counts toward the limit.

One kind of try doesn't count. If a stuck change runs out of time, and had less of it than that
run's failed changes had already taken, it keeps its place. Otherwise they could leave it the same
scrap of the lifetime in every run.

### Exit codes
| Exit code | Meaning |
|-|-|
| 0 | The run finished. |
| 1 | A change failed, wasn't confirmed or ran out of time, the log couldn't be written, changes were sent and then what is stuck couldn't be saved, or the accounts that may be enabled were lost because they couldn't be saved. |
| 2 | An option or a setting is wrong. |
| 3 | Nothing was changed: a group, the accounts or the state couldn't be read, the state couldn't be saved, or another run was going. |
| 4 | The run finished, and held back an account as over the limit on disablings. A change may have failed too. |

### A dry run
Add `--dry-run` to the command, with the same state folder:

    $ out/main --state state --dry-run --keep admin engineering support
    dry run started at 2027-03-01T10:30:00.012114Z
    cycle: engineering oncall
    held back admin: absent, but named by --keep
    would disable bob
    held back cy: absent for the first time
    would enable ed
    would create di
    dry run finished

The changes come in the order in which a real run would try them. The exit code is that of a real
run whose changes all succeed, so it's 4 if the limit would hold an account back.

You can make dry runs between the hourly ones. They start nobody's count, and they leave the dates
of absences, the order of stuck changes and the accounts that they would enable as they were. But
what a dry run sees still protects people:
- If it finds someone whom the last run missed, on any page of any group that it reads, their count
  starts again. If it's then killed before it has read the rest of the directory, everyone's does.
- If it lists an account that the program disabled as enabled, gone or with another user, the
  program will no longer enable that account.

Only one run reads the servers at a time, so an hourly run that begins while a dry run is reading
them exits with 3, and leaves its work to the next.

### After exit code 4
If more disablings are due than the limit, a run sends none of them, and makes its other changes:

    too many disablings: 1900 are due, and the limit is 200
    held back bob: over the limit on disablings

Look up some of those people in the directory.
- If they should still be there, the directory is syncing or a group is broken. Wait, or mend it.
  Their accounts are untouched, and the first run that sees them again forgets their absences.
- If they have really left, run the same command once with a limit that covers them, such as
  `--max-disable 1900`. Try it with `--dry-run` first. You needn't wait, since their absences
  keep their dates.

Stuck disablings aren't counted as due, and are only tried while the run has sent fewer disablings
than the limit. So if there's no "too many disablings" line, the accounts that were held back are
stuck ones. They take turns in later runs. Find out from the log why the app fails them, and then
raise the limit for one run if you don't want to wait.

## Limits
### Someone entitled can lose access
- Within the limit on disablings, two partial answers in a row can't be told from a real departure.
  So if the directory says in two runs that a subgroup doesn't exist, everyone who is only in it
  loses their account, and the run exits with 0. The default limit allows ten, which may be all of a
  small app's.
- The state doesn't record which groups a run was given. So a real run for the wrong group counts as
  everyone's first absence, and one partial answer in the next run then disables them.
- An absence never lapses, however long it is until the next run. If the state folder is restored
  from a backup, one partial answer can disable someone who was absent back then. So remove
  absences.json after a restore.
- The time between runs goes by the machine's date. If that is set forward, as when a slow clock is
  put right, two runs can both see the same sync and disable people.
- A cache in front of the directory goes unnoticed if it ignores `no-cache` and sends no `Age`. An
  `Age` that is under the lifetime, or isn't a whole number, is ignored. So an answer may be up to
  two lifetimes old when it's used, and one that a cache gives to two runs may count twice.
- An account that is renamed during a run goes by the user that it had when it was listed. So one
  that is due to be disabled still is, even if it has just been given to someone entitled.

### Someone entitled can be kept waiting
- The program can lose track of an account that it disabled, which then has to be enabled by hand.
  Later runs hold it back, and exit with 0. That happens in these cases:
  - The run that disabled it, or was due to enable it, was killed, even by SIGTERM.
  - The app made the change but didn't confirm it, as when it answered 500.
  - A single list of accounts left it out, even in a dry run.
  - An early version of the program disabled it.
- A killed run forgets which of its changes got stuck. So if a scheduler's time limit ends every run
  while the same change hangs, the changes behind that one wait for ever. Allow a run at least one
  lifetime more than it takes to read the servers.

### Someone who has left can keep or regain access
- A real run that can't list the app's accounts starts every count again, though it never asks the
  directory. So if that fails in every other run, nobody is ever disabled.
- A dry run ends the absence of anyone that it finds, whichever groups it was given. If bob has
  moved from engineering to sales, each dry run for sales puts off his disabling.
- If a dry run is interrupted, as by Ctrl-C, after it has found an absent person and before it has
  read the rest of the directory, every count starts again. Finding a `--keep` user is enough.
- A dry run that is reading the servers makes the hourly run exit with 3. That can outlast its
  lifetime if it's suspended, or if it logs enough cycles to fill a pipe that nobody reads.
- A real run for the wrong group enables anyone in that group whom the program disabled within
  `--enable-within`, and creates accounts for those who have none.
- The program can't always tell that an account was disabled by hand, and may then enable it if its
  user is entitled. That happens if it's disabled during a run that is about to disable it too, or
  if one that the program disabled is enabled and disabled again between two runs. So to lock
  someone out, take them out of the groups. Or let a run see the account enabled first, as long as
  that run can list the accounts and save its state.
- User names that differ only in case are one person, and by Unicode's rules so are names such as
  `weiß` and `weiss`. The program can't know a name's language, so i, I, ı and İ are one letter, and
  `yilmaz` and `yılmaz` are one person too. If they are really two people, the one who leaves keeps
  their account, the one who joins gets none, and the log says nothing.

### The log can mislead
- A dry run's answers go on aging while it waits in a pager. After a lifetime, it logs the rest of
  its changes as held back and exits with 1, though a real run would make them. So send a long log
  to a file.
- If the log's disk fills in the middle of a line, the next run's first line is joined to it.

## What it asks of the servers
Each request has its server's token, as `Authorization: Bearer`. Those to the directory also have
`Cache-Control: no-cache`. If an answer, even a 404, still has an `Age` of the lifetime or more, its
group can't be read, so the run stops and logs that age.

| Server | Request | Answer |
|-|-|-|
| Directory | `GET /members?group=NAME` | `{"users": ["ann"], "groups": ["oncall"]}`, the direct members, or 404 or 410 if there's no such group |
| App | `GET /accounts` | `{"accounts": [{"id": "7", "user": "ann", "enabled": true}]}` |
| App | `POST /accounts` with `{"user": "bob"}` | 2xx, or 409 if the user has an account |
| App | `PATCH /accounts/ID` with `{"enabled": false}` or `{"enabled": true}` | 2xx |

A list that has more pages includes `"next": "CURSOR"`, which is sent back as `cursor=CURSOR`. On
the last page, `"next"` is missing, null or empty. A cursor that comes twice stops the run.

## What's proved, and what's tested
[SPEC.md](SPEC.md) makes five promises, and three of them are proved. Every group in a cycle is
named in the log of a run that finishes. A kept answer is never reused after its lifetime, and each
change needs an answer that is still within its own. No account is disabled while any of the run's
expansions includes its user. The other two are proved in part. An account is proved to be disabled
only if this run freshly finds it absent, and the state folder shows an earlier absence. That the
earlier one came from the run just before is only tested. An expansion is proved to look up no group
twice, so a cycle can't keep it going. That it also finishes when the directory is slow, or never
runs out of pages or subgroups, is only tested.

The proofs are each about one run, and go by what the servers told it: the accounts as they were
listed at its start, and the directory's answers, even partial ones. If the directory says that a
subgroup doesn't exist, that counts as an empty answer. An answer is *fresh* until it's one
`--lifetime` old.

The proofs don't cover reading the command line, the HTTP clients with their pages and retries, the
state folder's files, the wording of the log, or which user names count as the same. They take
Stet's word for its libraries.

`stet prove` checks the proofs, which begin with the claims in src/real_run.stet and
src/dry_run.stet. `stet test --scripts` runs the tests.

### Proved of a real run
Changing accounts:
- An account is only disabled if the directory has answered for every chosen group and subgroup, all
  of those answers are still fresh, and none has its user. Nobody named by `--keep` is disabled.
- The state folder must also show that account as absent, with the same user, at least a lifetime
  before this run began to ask the directory. That this came from the run just before is only
  tested.
- An absence is only saved if the directory has answered for all of those groups, the answers are
  fresh, and none has the user. It keeps its old date, or is dated after the last answer. The old
  absences are erased before the directory is asked anything.
- A run never sends more disablings than its limit, and sends none if it counts more than that as
  due. The counting is only tested.
- An account is only enabled if it's listed as disabled, and a fresh answer has its user. The state
  folder must show that the program disabled it, for the same user, less than `--enable-within`
  before this run began to ask. That record is removed before the account is enabled.
- Such a record is only added when the app confirms a disabling. An old one is only saved again if
  the app lists the account as disabled, with the same user.
- An account is only created for someone in a fresh answer.
- These rules hold for stuck changes too, so none is made just because an earlier run wanted it.

Reading the directory:
- It's only asked about the chosen groups, and the subgroups that it names.
- An answer's age counts from when it was asked for, and includes any time that the machine is
  asleep. A kept answer is only reused while it's fresh, for the same group and in the same run.
- The expansions have everyone that the answers put in the chosen groups, at any depth, and nobody
  else. One only leaves out a group that this run has already gone through, with all that it holds,
  and whose answers are still fresh as it begins. It then expires no later than they do.
- An expansion looks up no group twice, so a cycle can't keep it going. Collecting its people and
  finding its cycles always end. That its requests end, and that a run makes only so many
  expansions, is only tested.
- A run that finishes has logged every cycle in each expansion's answers, with all of its groups.
  No cycle is split between an expansion and the groups that it leaves out.

The log:
- Each change is logged before it's sent. It's only logged as made if the app confirmed it, and only
  as failed if the error says that it had no effect.
- A run that finishes has logged the outcome of each change. For each account that is out of step
  with the directory, and each person who has none, it has sent a change or logged "held back".
- Once a run has sent a change, it can only stop early because it can't write the log or save its
  state, unless it crashes or is killed.

### Proved of a dry run
- It never asks the app to create, disable or enable an account.
- It never adds an absence or changes the date of one, so being absent in a dry run never counts
  toward a disabling. It may drop absences, and which ones is only tested.
- It never adds to the accounts that the program may enable. It only forgets one that it judges to
  be enabled, gone or with another user, and that judgment is only tested.
- It never saves the stuck changes.

### Only tested
- That the absences are those of the run just before, through kills, power cuts, disk failures,
  overlapping runs and renamed accounts, and that a run that comes too soon doesn't move their
  dates.
- Which disablings count as due, and which stuck ones get the rest of the limit. Generated failures
  of the app are compared with a plain model.
- That a disabling is saved, with its date, and that an account is forgotten when it should be and
  not otherwise, through kills, lost logs, disk failures and changes by hand. Generated histories
  are compared with a plain model.
- That a change and its retries stop when the lifetime ends. If the machine falls asleep during a
  change, that one change may still be tried when it wakes.
- That asking the servers ends. Listing the accounts, and each expansion, gives up after one
  lifetime if a server is slow, or keeps inventing pages or subgroups.
- That a cycle names no other groups. That's compared with a plain model on every directory of four
  groups, and on generated larger ones.
- That a run's work grows with the size of the directory, however its groups are shared, and that
  sharing doesn't shorten anyone's time. Generated directories are compared with a plain model that
  expands each chosen group by itself.
- That the changes that are due do get made, and aren't just held back. Generated histories are
  compared with a plain model.
- Which changes are stuck, the order in which they're tried, and that they never keep another
  waiting for ever. Generated failures of the app are compared with a plain model. A change that
  needs more than half of the time that a run has for changes may still be cut off in every run.
- That a dry run logs what the real run after it does, and that it ends the absences of the people
  it finds and keeps the rest. Generated histories are compared with real runs and a plain model.
  Generated runs list someone on any page, and then fail, hang or are killed.
- That an answer whose `Age` is a lifetime or more stops the run. Generated ages, statuses and pages
  are tried.
- That the state's files keep their owner, group and mode, through a full disk, failed writes and
  power cuts.
- Which user names are one person, and that a blank one in the directory is nobody. Generated
  spellings go through every rule that compares them.
- The wording of the log, the exit codes, the default lifetime and the example above.
- The HTTP clients, against scripted servers. The built program is run on 100,000 people in 5,000
  groups, which takes about two seconds over loopback, even if all are chosen and form one cycle.
