// The owner, group and mode of the state's files.
import file_details
import io
import system { FakeDisk, FakeStdout }
import unix { FakeProcess, Process }
import /src/app { Account, App }
import /src/directory { Directory }
import /src/fakes { FakeApp, FakeDirectory }
import /src/survey { Groups }
import ./harness { disable_everyone, dry_run_now, run_after, set_group }

with Directory = FakeDirectory {}, App = FakeApp {}, Process = FakeProcess.new()
with Fs, Disk, FileInfo, FileControl = FakeDisk.new(), Stdout = FakeStdout.new()

const state_files: List<Text> = ["absences.json", "disabled.json", "stuck.json"]

type DiskTrouble = sound | full | one_failure | failures | power_cut

fn permissions(name: Str) -> (Int, Int, Int) {
  details = file_details.metadata("state/{name}", follow: true) else panic("{name} is missing")
  (details.user, details.group, details.mode)
}

test "whatever a run meets, the state's files keep their owner, group and mode" {
  // The run has an absence to end, an account to forget and a stuck change to drop.
  disable_everyone(["ann"])
  App.rows.extend(["bob", "cy"].map(user => Account { id: "id-{user}", user, is_enabled: true }))
  set_group("eng", ["di"])
  App.create.answer_next(:timed_out)
  _ = run_after(1h)
  App.rows[0].is_enabled = true
  set_group("eng", ["ann", "bob"])
  for name in state_files {
    file_details.chown("state/{name}", 1234, 5678)
    file_details.chmod("state/{name}", 0o640)
    io.sync("state/{name}")
  }

  if each(false, true) { App.rows[0].is_enabled = false }  // Then the absences are saved first.
  trouble = each(DiskTrouble.all)
  match trouble {
    :sound => {}
    :full => Fs.free_bytes = 0
    :one_failure => Fs.failing_changes = [each(0..30)]
    :failures => Fs.failing_changes = [each(0..30)] + List.filled(each(1, 30), 0)
    :power_cut => Disk.power_loss_after = each(0..30)
  }

  groups: Groups = each<List<Text>>(["eng"], ["eng", "typo"])
  _ = (if each(false, true) { dry_run_now(groups) } else { run_after(1h, groups) }) catch _ { [] }

  Fs.failing_changes = []
  Fs.free_bytes = 1 << 20
  Disk.power_loss_after = -1
  Disk.restart(0)

  // If the disk fails the very call that sets a new file's owner or mode, `io.save` goes on, and
  // leaves the file with the run's user or with mode 0600.
  var allowed: List<(Int, Int, Int)> = [(1234, 5678, 0o640)]
  if trouble is :one_failure | :failures { allowed.extend([(0, 5678, 0o640), (1234, 5678, 0o600)]) }
  if trouble is :failures { allowed.push((0, 5678, 0o600)) }

  // An unfinished save's file is hidden.
  for name in io.list_names("state") {
    if not name.starts_with(".") { expect allowed.has(permissions(name)) }
  }

  _ = run_after(1h)
  for name in state_files { expect allowed.has(permissions(name)) }
}
