// The folder in which one run leaves its absences, its stuck changes and its ledger for the next.
import io
import json { Json }
import ./changes { Change, Stuck }
import ./ledgers { Ledger }
import ./verdicts { Absences }

data Saved { absences: Absences }

Saved is Json {
  is_saved = true
  version = 3

  // Version 2 dated an absence by its run's start, which doesn't say when the last answer came.
  fn upgrade(take old: SavedV2) -> Saved {
    _ = old.absences
    Saved { absences: Map() }
  }
}

data SavedV2 { absences: Absences }

SavedV2 is Json {
  version = 2

  // Version 1 didn't say which user was absent, so its absences can't count against anyone.
  fn upgrade(take _old: SavedV1) -> SavedV2 { SavedV2 { absences: Map() } }
}

data SavedV1 { absent_since: Map<Text, Moment> }
SavedV1 is Json

data SavedStuck { changes: List<Change> }
SavedStuck is Json { is_saved = true }

data SavedLedger { accounts: Ledger }
SavedLedger is Json { is_saved = true }

pub type Failure =
  | in_use
  | damaged(json.Error)
  | damaged_stuck(json.Error)
  | damaged_ledger(json.Error)
  | unusable(io.Error)

pub Failure is Shown {
  fn text(self) -> LogLine {
    match self {
      :in_use => "another run is using the state folder"
      :damaged(reason) =>
        "absences.json is damaged, so remove it to start the count again: {reason}"
      :damaged_stuck(reason) =>
        "stuck.json is damaged, so remove it to forget which changes are stuck: {reason}"
      :damaged_ledger(reason) =>
        "disabled.json is damaged, so remove it to forget which accounts may be enabled: {reason}"
      :unusable(reason) => "can't use the state folder: {reason}"
    }
  }
}

// Other runs are kept out for as long as this value lasts.
pub type State {
  absences_file: Path,
  // Where that file waits if it couldn't be erased in place. Only its owner, group and mode count.
  erased_file: Path,
  stuck_file: Path,
  ledger_file: Path,
  lock: io.Lock,
}

pub fn open(folder: Path) -> State {
  {
    io.make_folders(folder)
    State {
      absences_file: "{folder}/absences.json",
      erased_file: "{folder}/absences.erased",
      stuck_file: "{folder}/stuck.json",
      ledger_file: "{folder}/disabled.json",
      lock: io.lock("{folder}/", wait: 0s),
    }
  } catch e {
    fail if e.reason is :busy { Failure.in_use } else { Failure.unusable(e) }
  }
}

// Returns the last run's absences, and erases them from the disk.
//
// A run may see someone in the directory, and then be killed before it can save. If the old
// absence were still there, the next run would take it for the first of two in a row.
pub fn State.take_absences(self) -> Absences {
  claim if succeeds and not result.is_empty() {
    last State.save_absences(_, left) returned _ and left.is_empty()
  }

  absences = @read_absences() else return Map()
  @save_absences(Map())
  absences
}

// Returns none if there's no file.
pub fn State.read_absences(self) -> Absences? {
  contents = try read_if_saved(@absences_file)
  saved = json.decode_saved<Saved>(contents) catch e { fail Failure.damaged(e) }
  saved.absences
}

// Unlike a save, this works on a full disk. It never removes the file, since a new one wouldn't
// have its owner, group and mode.
pub fn State.erase_absences(self) {
  @save_absences(Map()) catch _ {
    @move_absences_aside() catch e { fail Failure.unusable(e) }
  }
}

fn State.move_absences_aside(self) {
  io.rename(@absences_file, @erased_file, durable: false)  // Its contents needn't be synced.
  io.sync_parent(@erased_file)

  // This makes room for the next save.
  io.open_to_write(@erased_file, create: false).resize(0)
}

pub fn State.save_absences(self, absences: Absences) {
  contents = json.encode(Saved { absences })
  {
    if io.exists(@erased_file) {
      io.save(@erased_file, contents)
      io.rename(@erased_file, @absences_file)
    } else {
      io.save(@absences_file, contents)
    }
  } catch e {
    fail Failure.unusable(e)
  }
}

// Unlike the absences, these stay on the disk, since an old list can only affect the order, and
// how a disabling counts toward the limit.
pub fn State.read_stuck(self) -> Stuck {
  contents = read_if_saved(@stuck_file) else return Stuck.new([])
  saved = json.decode_saved<SavedStuck>(contents) catch e { fail Failure.damaged_stuck(e) }
  Stuck.new(saved.changes.map(change => change.with_current_key()))
}

pub fn State.save_stuck(self, stuck: Stuck) {
  saved = SavedStuck { changes: stuck.list() }
  io.save(@stuck_file, json.encode(saved)) catch e { fail Failure.unusable(e) }
}

pub fn State.read_ledger(self) -> Ledger {
  contents = read_if_saved(@ledger_file) else return Map()
  saved = json.decode_saved<SavedLedger>(contents) catch e { fail Failure.damaged_ledger(e) }
  saved.accounts
}

pub fn State.save_ledger(self, ledger: Ledger) {
  saved = SavedLedger { accounts: ledger }
  io.save(@ledger_file, json.encode(saved)) catch e { fail Failure.unusable(e) }
}

fn read_if_saved(file: Path) -> List<u8>? {
  io.read(file) catch e {
    if e.reason is :missing { return none }
    fail Failure.unusable(e)
  }
}
