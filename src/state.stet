// The folder in which one run leaves its absences for the next.
import io
import json { Json }
import ./verdicts { Absences }

data Saved { absences: Absences }

Saved is Json {
  is_saved = true
  version = 3

  // Version 2 dated an absence by its run's start, which doesn't say when the last answer came.
  fn upgrade(take old: SavedV2) -> Saved {
    _ = old.absences
    Saved { absences: Map() }
  }
}

data SavedV2 { absences: Absences }

SavedV2 is Json {
  version = 2

  // Version 1 didn't say which user was absent, so its absences can't count against anyone.
  fn upgrade(take _old: SavedV1) -> SavedV2 { SavedV2 { absences: Map() } }
}

data SavedV1 { absent_since: Map<Text, Moment> }
SavedV1 is Json

pub type Failure = in_use | damaged(json.Error) | unusable(io.Error)

pub Failure is Shown {
  fn text(self) -> LogLine {
    match self {
      :in_use => "another run is using the state folder"
      :damaged(reason) =>
        "absences.json is damaged, so remove it to start the count again: {reason}"
      :unusable(reason) => "can't use the state folder: {reason}"
    }
  }
}

// Other runs are kept out for as long as this value lasts.
pub type State { file: Path, lock: io.Lock }

pub fn open(folder: Path) -> State {
  {
    io.make_folders(folder)
    State { file: "{folder}/absences.json", lock: io.lock("{folder}/", wait: 0s) }
  } catch e {
    fail if e.reason is :busy { Failure.in_use } else { Failure.unusable(e) }
  }
}

// Returns the last run's absences, and erases them from the disk.
//
// A run may see someone in the directory, and then be killed before it can save. If the old
// absence were still there, the next run would take it for the first of two in a row.
pub fn State.take_absences(self) -> Absences {
  claim if succeeds and not result.is_empty() {
    last State.save_absences(_, left) returned _ and left.is_empty()
  }

  contents = io.read(@file) catch e {
    if e.reason is :missing { return Map() }
    fail Failure.unusable(e)
  }

  saved = json.decode_saved<Saved>(contents) catch e { fail Failure.damaged(e) }
  @save_absences(Map())
  saved.absences
}

pub fn State.save_absences(self, absences: Absences) {
  io.save(@file, json.encode(Saved { absences })) catch e { fail Failure.unusable(e) }
}
