// provisioner --state FOLDER [--lifetime TIME] [--keep USER]... [--max-disable LIMIT]
//   [--enable-within TIME] [--dry-run] GROUP...
//
// Gives an account to everyone in these groups of the directory, and disables the accounts of those
// who have been absent from them for two runs in a row. It enables those accounts again if their
// users come back. README.md has the settings and the APIs.
import cli
import io
import ./app { App, HttpApp }
import ./directory { Directory, HttpDirectory }
import ./dry_run
import ./real_run
import ./quotas { Limit }
import ./run_log { RunLog }
import ./saving
import ./survey { Groups }
import ./verdicts { Policy }

// Brings the app's accounts into line with the directory's groups. Run it every hour, with
// DIRECTORY_URL, DIRECTORY_TOKEN, APP_URL and APP_TOKEN set.
data Options {
  groups: Groups,  // the groups whose people get an account
  state: cli.File,  // where a run leaves what it found for the next, one folder for each app
  lifetime: Lifetime = 10m,  // how long an answer from the directory may be used
  keep: List<Text>,  // never disable this user's account
  max_disable: Limit?,  // the most to disable, as 25 or 5% (default the larger of 10 and 10%)
  // enable an account again only this soon after disabling it, or never with 0s
  enable_within: Duration = verdicts.default_enable_within,
  dry_run: Bool,  // log what a run would do now, and change no account
}

Options is cli.Cli {
  groups as "GROUP",
  state as "--state FOLDER",
  lifetime as "--lifetime TIME",
  keep as "--keep USER",
  max_disable as "--max-disable LIMIT"

  enable_within as "--enable-within TIME"
}

type Lifetime = Duration where it > 0s, "must be more than 0s"

// So the claims of `real_run.run` cover every change that the program makes, since a dry run
// makes none.
claim never uses App except [real_run.run, dry_run.run]

// Each line of the log is checked as it's written. The command line library only prints help.
claim never uses Console except [RunLog.add, cli.read, cli.report]
claim never uses Stdout except [RunLog.add, cli.read, cli.report]

// It makes one run, with the groups and the policy that the command line gives.
claim before real_run.run(groups, policy, _, _) {
  real_run.run never called and any cli.read<Options>(_, _, _, _, _) returned options {
    not options.dry_run and is_chosen(groups, policy, options)
  }
}

claim before dry_run.run(groups, policy, _, _) {
  any cli.read<Options>(_, _, _, _, _) returned options {
    options.dry_run and is_chosen(groups, policy, options)
  }
}

spec fn is_chosen(groups: Groups, policy: Policy, options: Options) -> Bool {
  groups == options.groups
    and policy.lifetime == options.lifetime
    and policy.kept_users == options.keep
    and policy.max_disable == options.max_disable
    and policy.enable_within == options.enable_within
}

const exit_unfinished: u8 = 1
const exit_bad_setting: u8 = 2
const exit_nothing_changed: u8 = 3
const exit_over_limit: u8 = 4

fn main() -> u8 {
  options = cli.read<Options>("provisioner") catch e { return cli.report(e) }
  (directory_client, app_client) = (
    HttpDirectory.from_env(options.lifetime),
    HttpApp.from_env(),
  ) catch e {
    return io.report(exit_bad_setting, "provisioner: {e}")
  }

  policy = Policy {
    lifetime: options.lifetime,
    kept_users: options.keep,
    max_disable: options.max_disable,
    enable_within: options.enable_within,
  }

  with Directory = directory_client, App = app_client {
    logged_run(
      options.groups,
      policy,
      options.state.path(),
      options.dry_run,
    ) catch run_log.Lost {} {
      io.report(exit_unfinished, "provisioner: stopped, because the log can't be written")
    }
  }
}

// Makes a run between the log's first and last lines, and returns the exit code.
fn logged_run(groups: Groups, policy: Policy, state_folder: Path, is_dry_run: Bool) -> u8 {
  var log = RunLog.start(Clock.now(), is_dry_run)
  {
    if is_dry_run {
      dry_run.run(groups, policy, state_folder, edit log)
    } else {
      real_run.run(groups, policy, state_folder, edit log)
    }
  } catch e {
    if e is run_log.Lost(lost) { fail lost }
    if e is saving.NotSaved(_) {
      log.add(:stopped_after_changes("{e}")) catch run_log.Lost {} {}
      return io.report(exit_unfinished, "provisioner: {e}")
    }

    // If this line is lost, the exit code still says that nothing was changed.
    log.add(:stopped("{e}")) catch run_log.Lost {} {}
    return io.report(exit_nothing_changed, "provisioner: {e}")
  }

  log.add(if is_dry_run { :dry_run_finished } else { :finished })
  if log.over_limit > 0 {
    return io.report(
      exit_over_limit,
      "provisioner: the limit held back {log.over_limit} of the disablings",
    )
  }

  if log.unfinished == 0 { return 0 }
  io.report(exit_unfinished, "provisioner: the log has {log.unfinished} failed or expired changes")
}
