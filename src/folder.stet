// The folder that `--state` names. It holds one file, which each save replaces whole, so a power
// cut leaves the old record or the new one.
import io
import ./record { Record }

pub type Error = in_use | damaged | unusable(io.Error)

pub Error is Shown {
  fn text(self) -> LogLine {
    match self {
      :in_use => "another table is using the state folder"
      :damaged => "what's saved in the state folder is damaged"
      :unusable(cause) => "can't use the state folder: {cause}"
    }
  }
}

// Creates the folder if need be, and keeps other tables out until the lock is dropped.
pub fn lock(folder: Path) -> io.Lock fails Error {
  claim if succeeds { io.lock(shared: false) returned _ }
  claim never uses files except [io.make_folders, io.lock]

  io.make_folders(folder) catch e { fail :unusable(e) }
  io.lock("{folder}/", 0s) catch e {
    fail if e.reason is :busy { :in_use } else { :unusable(e) }
  }
}

// Returns what was saved, once it has been saved again. That shows that the table can write there,
// and finishes a save that the last run was killed in, which a power cut could still undo.
pub fn recover(folder: Path) -> Record fails Error {
  // Nothing else is written, and nothing at all if the file is damaged or can't be read.
  claim before save(_, written) { last load returned found and found == written }
  claim if succeeds { save(folder, result) returned _ }
  claim never uses files except [files.read, save]

  saved = load(folder)
  save(folder, saved) catch e { fail :unusable(e) }
  saved
}

fn load(folder: Path) -> Record fails Error {
  claim if succeeds {
    (last io.read returned file and record.decode(file) == result)
      or (result == record.empty and any io.read(_, _) failed e { e.reason is :missing })
  }

  file = io.read(file_in(folder)) catch e {
    if e.reason is :missing { return record.empty }
    fail :unusable(e)
  }

  record.decode(file) else fail :damaged
}

// The record is safe from a power cut when this returns.
pub fn save(folder: Path, record: Record) fails io.Error {
  claim if succeeds {
    last io.save(_, file, is_durable) returned _ and file == record.encode() and is_durable
  }

  io.save(file_in(folder), record.encode())
}

fn file_in(folder: Path) -> Path { "{folder}/table.state" }
