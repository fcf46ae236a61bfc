// Keeps a run to the folder and the saved lists that it began with, and keeps other runs out.
//
// Converters and staff can remove or replace any of them at any time, so what was at a path when
// the run began may not be there now.
import error
import io

// The locks last until this is dropped. They also stop a new folder from getting the inode of one
// that was removed. `seen_lists` is last-good.json as this run last saw it.
pub type Workspace {
  path: Path,
  folder: io.Stat?,
  folder_lock: io.Lock?,
  out: Locked,
  seen_lists: io.Stat?,
}

type Locked { lock: io.Lock, folder: io.Stat? }

fn out_in(folder: Path) -> Path { "{folder}/out" }

fn lists_in(folder: Path) -> Path { "{out_in(folder)}/last-good.json" }

// Makes the folder if it's missing. Fails with :busy if another run has it.
fn lock(path: Path) -> Locked {
  opened = io.Folder.open_or_create(path)
  Locked { lock: opened.lock(0s), folder: opened.stat() }
}

// A lock on out/ is lost along with it, so there is one beside it too. Locking the folder itself
// would need limits under which out/ couldn't be a link.
fn lock_beside_out(folder: Path) -> io.Lock? {
  locked = lock("{folder}/.gather-lock") catch e {
    // Then no converter can remove out/ from the folder either.
    if e.reason is :denied | :read_only { return none }
    fail e
  }

  take locked.lock
}

fn leads_to(path: Path, folder: io.Stat?) -> Bool {
  io.stat(path) is some(found) and folder is some(expected) and found.is_same_file(expected)
}

pub fn replaced(path: Path) -> error.Error {
  error.other("{path.display()} was replaced during the run, so nothing was written there")
}

// Locks the folder at `path`. It counts as replaced whenever `path` no longer leads to `folder`.
pub fn Workspace.new(path: Path, folder: io.Stat?) -> Workspace {
  {
    folder_lock = lock_beside_out(path)
    out = lock(out_in(path))
    Workspace { path, folder, folder_lock, out, seen_lists: io.stat(lists_in(path)) }
  } catch io.Error { reason: :busy, .. } {
    fail error.other("another gather is using {out_in(path).display()}")
  }
}

fn Workspace.out_path(self) -> Path { out_in(@path) }

pub fn Workspace.lists_path(self) -> Path { lists_in(@path) }

pub fn Workspace.availability_path(self) -> Path { "{@out_path()}/availability.json" }

fn Workspace.has_out(self) -> Bool { leads_to(@out_path(), @out.folder) }

fn Workspace.check_folder(self) {
  if not leads_to(@path, @folder) { fail replaced(@path) }
}

// Fails if anything has been replaced. A save stays in the folder in which it began, so one that
// passes this check while it's under way can't end up in another.
pub fn Workspace.check_not_replaced(self) {
  @check_folder()
  if not @has_out() { fail replaced(@out_path()) }
  if io.stat(@lists_path()) is some(found) and found != @seen_lists { fail replaced(@lists_path()) }
}

pub fn Workspace.have_lists_changed(self) -> Bool { io.stat(@lists_path()) != @seen_lists }

// Takes last-good.json as it is now for this run's own, which a save may overwrite.
pub fn Workspace.mark_lists_seen(edit self) { @seen_lists = io.stat(@lists_path()) }

// Takes whatever is now at out/, unless it's another run's. Makes a folder there if it isn't one.
fn Workspace.regain_out(edit self) {
  path = @out_path()
  if io.stat(path)?.kind is not some(:folder) { io.remove(path) }
  out = lock(path) catch io.Error { reason: :busy, .. } { fail replaced(path) }
  if io.stat(@lists_path()) is not none { fail replaced(path) }
  @out = out
}

// Calls `write` with out/ in place. If out/ goes meanwhile, it's regained and written again.
pub fn Workspace.retry_if_out_is_lost<E>(edit self, write: fn(edit Workspace) fails E) {
  loop {
    // In this order, a folder that is replaced between the two isn't taken for a lost out/.
    has_out = @has_out()
    @check_folder()
    if not has_out { @regain_out() }
    write(edit self) catch e {
      if @has_out() { fail e }
      continue
    }

    if @has_out() { return }
  }
}
