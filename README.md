# Directory Group Provisioner
A command that gives an account in an app to everyone in some groups of the company directory, at
any depth of nesting. It disables an account once its owner has been absent for two runs in a row,
since the directory sometimes leaves people out while it syncs.

## Running it
Build it with `stet release`, and keep the folder out/ together. Then run this every hour, from cron
or a timer:

    export DIRECTORY_URL=https://directory.example DIRECTORY_TOKEN=…
    export APP_URL=https://app.example/admin APP_TOKEN=…
    out/main --state state --keep admin engineering support >> provisioner.log

- `--state FOLDER` is where a run leaves its absences for the next. Give each app its own.
- `--keep USER` spares an account that isn't in the groups, such as the app's own administrator. It
  can be repeated.
- `--lifetime TIME` is how long an answer from the directory may be used, 10m by default. Until
  then, a shared subgroup isn't fetched again. After that, changes that rest on it are left to the
  next run. Keep it longer than a run, and shorter than the time between runs.

A URL has to be https, unless it's on the same machine. The run log goes to standard output:

    run started at 2027-03-01T10:00:00.017007Z
    cycle: engineering oncall
    held back admin: absent, but named by --keep
    held back cy: absent for the first time
    about to disable di
    disabled di
    about to create bob
    created bob
    run finished

| Exit code | Meaning |
|-|-|
| 0 | The run finished. |
| 1 | A change failed, wasn't confirmed or ran out of time, or the log couldn't be written. |
| 2 | An option or a setting is wrong. |
| 3 | Nothing was changed: a group, the accounts or the state couldn't be read, the state couldn't be saved, or another run was going. |

## What it asks of the servers
Each request has its server's token, as `Authorization: Bearer`.

| Server | Request | Answer |
|-|-|-|
| Directory | `GET /members?group=NAME` | `{"users": ["ann"], "groups": ["oncall"]}`, the direct members, or 404 or 410 if there's no such group |
| App | `GET /accounts` | `{"accounts": [{"id": "7", "user": "ann", "enabled": true}]}` |
| App | `POST /accounts` with `{"user": "bob"}` | 2xx, or 409 if the user has an account |
| App | `PATCH /accounts/ID` with `{"enabled": false}` | 2xx |

A list that has more pages includes `"next": "CURSOR"`, which is sent back as `cursor=CURSOR`.

## What's proved, and what's tested
Proved:
- An account is only disabled after every chosen group has been expanded in this run, if none of
  those expansions includes its user, none had expired when the clock was last read, and the account
  is among the absences that were read from the state folder.
- An absence is only saved if every group has been expanded, and none of the expansions includes
  the user or had expired.
- An account is only created for someone in an expansion of a chosen group that hadn't expired when
  the clock was last read.
- The cache never gives out an answer that has expired by the time that it's asked with, and an
  expansion expires no later than the oldest answer in it.
- An expansion looks up every subgroup that it meets, and has everyone from every answer. Its list
  of groups to read never has one twice, even in a cycle.

Only tested:
- That the saved absences are those of the run just before, through kills, power cuts, disk
  failures and overlapping runs.
- That a lookup gives the directory's answer for that group, and asks the cache with the right time.
- That the clock is read again for each change, and that no retry is sent after the lifetime.
- That an expansion has nobody else, and that its cycles name exactly the right groups. Both are
  compared with a plain model on every directory of four groups, and on generated larger ones.
- That expansion finishes, even if the directory keeps inventing subgroups.
- That the changes that are due do get made, and are logged.
- The HTTP clients, against scripted servers. The built program is run on 100,000 people in 5,000
  groups, which takes about two seconds over loopback.
