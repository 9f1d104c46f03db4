// Keeps a Database in a folder.
//
//     log.0 or log.1   a snapshot, and then each change that has been made since
//     head             which log is in use, how much of it counts, and the checksum of that much
//     reports/N        what was printed for batch N
//
// A change takes effect at the moment that `head` is replaced, which is after the log is synced.
// So whatever a crash leaves is past the end that counts, and a fault before that end is damage.
//
// A path can come to name another database at any moment. So a command opens its folder once, and
// reaches every file through that.
import bytes { Bytes }
import crc
import file_details
import io
import ./database { Change, Database }

pub type Fault =
  | no_database
  | damaged(file: Text)
  | old_head(later_report: Text)
  | unconfirmed(cause: io.Error)  // The disk failed, and either all of a change is saved or none.

// A new database has a `size` of 0, and no log yet.
data Head { log: LogNumber = 0, size: Size = 0, checksum: u32 = 0 }
type LogNumber = Int where 0 <= it <= 1

Head is Bytes { is_saved = true }

// A database that's open for one change. Every other command waits until it's dropped.
pub type Store { folder: io.Folder, lock: io.Lock, head: Head, pub readonly database: Database }

// Leaves a database that's already there as it is.
pub fn create(path: Path) {
  io.make_folders(path)
  folder = find(path)
  _lock = folder.lock()
  _ = read_head(folder) catch Fault.no_database {
    save_sealed(folder, "head", bytes.encode(Head {}))
    return
  }
}

// Even a reader opens the folder to edit, since the lock needs that.
pub fn find(path: Path) -> io.Folder {
  io.Folder.open_to_edit(path) catch io.Error { reason: :missing, .. } { fail Fault.no_database }
}

// Others only wait while the files are read, and not for the replay, which takes far longer.
pub fn read(folder: io.Folder) -> Database {
  held = folder.lock()
  head = read_head(folder)
  log = read_log(folder, head)
  _ = take held
  state = replay(head, log)
  if later_report(folder, state) is none { return state }

  // Either the head is old, or others have made two commits since. Only the lock can settle which.
  _lock = folder.lock()
  load(folder, read_head(folder))
}

pub fn Store.open(take folder: io.Folder) -> Store {
  held = folder.lock()
  head = read_head(folder)
  state = load(folder, head)
  remove_unused_log(folder, head)  // A crash may have left one.
  Store { folder, lock: held, head, database: state }
}

// Makes the change durable.
pub fn Store.save(take self, take change: Change) {
  Store { folder, lock: _lock, head, database: before } = take self
  entry = bytes.encode(change)

  // A withdrawal goes through the whole batch, so a log of them would slow every later command.
  is_quick_to_replay = change is not :withdrawn(_)
  var after = before
  after.apply(change)

  // A log that would be over twice the size of what it describes is started again.
  snapshot = bytes.encode(after)
  has_room = head.size > 0 and head.size + entry.size <= 2 * snapshot.size
  {
    if is_quick_to_replay and has_room and owns_log(folder, head) {
      append(folder, head, entry)
    } else {
      start_other_log(folder, head, snapshot)
    }
  } catch cause {
    fail Fault.unconfirmed(cause)
  }
}

// Call this before the commit is saved, so that no committed batch is ever without its report. If
// the commit then isn't saved, the next one replaces the report.
pub fn Store.save_report(self, text: Str) {
  @folder.make_folders("reports")
  save_sealed(@folder, "reports/{@database.open_batch_number()}", text)
}

// Returns the report on that batch, or on the latest, or none if it hasn't been committed.
pub fn read_report(folder: io.Folder, wanted: Int?) -> Text? {
  latest = read(folder).batches_committed
  number = wanted else latest
  if not 1 <= number <= latest { return none }

  // This needs no lock, since a committed batch's report never changes.
  damage = Fault.damaged("reports/{number}")
  sealed = folder.read("reports/{number}") catch e {
    if e.reason is :missing | :is_folder | :not_file | :not_folder | :link { fail damage }
    fail e
  }

  // A checksum only shows that a file is whole. It's the title that says which batch it's about.
  text = unseal(sealed)?.utf8() else fail damage
  if not text.starts_with("Batch {number}: ") { fail damage }
  text
}

// The log is the only file that's written in place. If it has another name, as after `cp -al`, it
// may be another database's log too.
fn owns_log(folder: io.Folder, head: Head) -> Bool {
  file_details.metadata_in(folder, log_name(head.log))?.links == 1
}

fn append(folder: io.Folder, head: Head, entry: [u8]) {
  log = folder.open_to_write(log_name(head.log), create: false)
  log.resize(head.size)
  log.write_at(head.size, entry)
  log.sync()
  longer = Head { ..head, size: head.size + entry.size, checksum: crc.crc32c(head.checksum, entry) }
  save_sealed(folder, "head", bytes.encode(longer))
}

fn start_other_log(folder: io.Folder, head: Head, snapshot: [u8]) {
  fresh = Head { log: 1 - head.log, size: snapshot.size, checksum: crc.crc32c(0, snapshot) }
  folder.save(log_name(fresh.log), snapshot)
  save_sealed(folder, "head", bytes.encode(fresh))
  remove_unused_log(folder, fresh)
}

fn remove_unused_log(folder: io.Folder, head: Head) { folder.remove(log_name(1 - head.log)) }

fn read_head(folder: io.Folder) -> Head {
  // The last command may have been killed before its new head was durable. Nobody may see that
  // head, or build on it, while a power cut could still take it back.
  folder.sync()

  sealed = folder.read("head") catch io.Error { reason: :missing, .. } {
    has_remains =
      folder.exists(log_name(0)) or folder.exists(log_name(1)) or folder.exists("reports")
    fail if has_remains { Fault.damaged("head") } else { Fault.no_database }
  }

  contents = unseal(sealed) else fail Fault.damaged("head")
  bytes.try_decode<Head>(contents) else fail Fault.damaged("head")
}

// The caller has to hold the lock.
fn load(folder: io.Folder, head: Head) -> Database {
  state = replay(head, read_log(folder, head))
  if later_report(folder, state) is some(file) { fail Fault.old_head(file) }
  state
}

// An interrupted commit can leave a report on the open batch, but never on the one after it.
fn later_report(folder: io.Folder, state: Database) -> Text? {
  number = state.open_batch_number() + 1
  if folder.exists("reports/{number}") { "reports/{number}" } else { none }
}

// Returns as much of the log as counts.
fn read_log(folder: io.Folder, head: Head) -> List<u8> {
  if head.size == 0 { return [] }

  damage = Fault.damaged(log_name(head.log))
  file = folder.open(log_name(head.log)) catch io.Error { reason: :missing, .. } { fail damage }
  file.read_exact(0, head.size) else fail damage
}

fn replay(head: Head, log: [u8]) -> Database {
  if head.size == 0 { return Database.new() }

  damage = Fault.damaged(log_name(head.log))
  if crc.crc32c(0, log) != head.checksum { fail damage }

  var at = 0
  var state = bytes.try_decode_at<Database>(log, edit at) else fail damage
  while at < log.size {
    state.apply(bytes.try_decode_at<Change>(log, edit at) else fail damage)
  }

  state
}

fn log_name(log: LogNumber) -> Text { "log.{log}" }

// A sealed file begins with the checksum of the rest, and is replaced whole.
fn save_sealed(folder: io.Folder, name: Str, contents: [u8]) {
  folder.save(name, concat([crc.crc32c(0, contents).le_bytes(), contents]))
}

fn unseal(sealed: [u8]) -> [u8]? {
  checksum = try sealed.le32(0)
  if crc.crc32c(0, sealed[4..]) == checksum { sealed[4..] } else { none }
}
