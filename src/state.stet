// The folder in which one run leaves its absences, its stuck changes and its ledger for the next.
import io
import json { Json }
import ./changes { Change, Stuck }
import ./ledgers { Ledger }
import ./verdicts { Absences }

data SavedAbsences { absences: Absences }

SavedAbsences is Json {
  is_saved = true
  version = 3

  // Version 2 dated an absence by its run's start, which doesn't say when the last answer came.
  fn upgrade(take old: SavedAbsencesV2) -> SavedAbsences {
    _ = old.absences
    SavedAbsences { absences: Map() }
  }
}

data SavedAbsencesV2 { absences: Absences }

SavedAbsencesV2 is Json {
  version = 2

  // Version 1 didn't say which user was absent, so its absences can't count against anyone.
  fn upgrade(take _old: SavedAbsencesV1) -> SavedAbsencesV2 { SavedAbsencesV2 { absences: Map() } }
}

data SavedAbsencesV1 { absent_since: Map<Text, Moment> }
SavedAbsencesV1 is Json

data SavedStuck { changes: List<Change> }
SavedStuck is Json { is_saved = true }

data SavedLedger { accounts: Ledger }
SavedLedger is Json { is_saved = true }

// What the log says of a damaged file. `remedy` is what removing it does.
pub table File | file_name: LogLine | remedy: LogLine {
  absences     | "absences.json"    | "start the count again"
  stuck        | "stuck.json"       | "forget which changes are stuck"
  ledger       | "disabled.json"    | "forget which accounts may be enabled"
}

pub type Failure = in_use | damaged(File, json.Error) | unusable(io.Error)

pub Failure is Shown {
  fn text(self) -> LogLine {
    match self {
      :in_use => "another run is using the state folder"
      :damaged(file, reason) =>
        "{file.file_name} is damaged, so remove it to {file.remedy}: {reason}"
      :unusable(reason) => "can't use the state folder: {reason}"
    }
  }
}

// Other runs are kept out for as long as this value lasts.
pub type State {
  absences_file: Path,
  // Where `erase_absences` may leave that file, until the next save.
  erased_file: Path,
  stuck_file: Path,
  ledger_file: Path,
  lock: io.Lock,
}

pub fn open(folder: Path) -> State {
  {
    io.make_folders(folder)
    State {
      absences_file: "{folder}/absences.json",
      erased_file: "{folder}/absences.erased",
      stuck_file: "{folder}/stuck.json",
      ledger_file: "{folder}/disabled.json",
      lock: io.lock("{folder}/", wait: 0s),
    }
  } catch e {
    fail if e.reason is :busy { Failure.in_use } else { Failure.unusable(e) }
  }
}

// ## The absences

// Returns none if there's no file.
pub fn State.read_absences(self) -> Absences? {
  read<SavedAbsences>(@absences_file, :absences)?.absences
}

// For a real run: returns the last run's absences, and saves an empty list in their place.
//
// A run may see someone in the directory, and then be killed before it can save. If the old
// absence were still there, the next run would take it for the first of two in a row.
//
// It doesn't use `erase_absences`, since a real run that can't save has to stop anyway. If it stops
// here, before it asks the directory, the old absences are still true, and every count can go on.
pub fn State.take_absences(self) -> Absences {
  claim if succeeds and not result.is_empty() {
    last State.save_absences(_, left) returned _ and left.is_empty()
  }

  absences = @read_absences() else return Map()
  @save_absences(Map())
  absences
}

// For a dry run that has found an absent person. It's too late to stop and leave the absences as
// they were, so unlike a save, this works on a full disk: it moves the file aside, and empties it.
pub fn State.erase_absences(self) {
  @save_absences(Map()) catch _ {
    @move_absences_aside() catch e { fail Failure.unusable(e) }
  }
}

// The file isn't removed, since a new one wouldn't have its owner, group and mode.
fn State.move_absences_aside(self) {
  io.rename(@absences_file, @erased_file, durable: false)  // Its contents needn't be synced.
  io.sync_parent(@erased_file)

  // This makes room for the next save.
  io.open_to_write(@erased_file, create: false).resize(0)
}

pub fn State.save_absences(self, absences: Absences) {
  saved = SavedAbsences { absences }
  was_moved_aside = io.exists(@erased_file) catch e { fail Failure.unusable(e) }
  if not was_moved_aside { return save(@absences_file, saved) }

  // A save keeps the owner, group and mode of the file that it replaces, so this goes to the file
  // that was moved aside. That only gets its name back afterward, so its old contents never count.
  save(@erased_file, saved)
  io.rename(@erased_file, @absences_file) catch e { fail Failure.unusable(e) }
}

// ## The stuck changes and the ledger

// Unlike the absences, these stay on the disk, since an old list can only affect the order, and
// how a disabling counts toward the limit.
pub fn State.read_stuck(self) -> Stuck {
  saved = read<SavedStuck>(@stuck_file, :stuck) else return Stuck.new([])
  Stuck.new(saved.changes.map(change => change.with_current_key()))
}

pub fn State.save_stuck(self, stuck: Stuck) {
  save(@stuck_file, SavedStuck { changes: stuck.list() })
}

pub fn State.read_ledger(self) -> Ledger {
  read<SavedLedger>(@ledger_file, :ledger)?.accounts else Map()
}

pub fn State.save_ledger(self, ledger: Ledger) {
  save(@ledger_file, SavedLedger { accounts: ledger })
}

// ## Any file

// Returns none if there's no such file.
fn read<Saved: Json + Owned>(path: Path, file: File) -> Saved? {
  contents = io.read(path) catch e {
    if e.reason is :missing { return none }
    fail Failure.unusable(e)
  }

  json.decode_saved<Saved>(contents) catch e { fail Failure.damaged(file, e) }
}

fn save<Saved: Json>(path: Path, saved: Saved) {
  io.save(path, json.encode(saved)) catch e { fail Failure.unusable(e) }
}
