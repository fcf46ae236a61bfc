// Keeps other runs out of a folder's out/, and keeps out/ there to be written.
//
// Converters and staff can remove or replace it at any time, so what was at a path when the run
// began may not be there now.
import error
import io

// The lock lasts until this is dropped.
pub type Hold { path: Path, out: Locked }

type Locked { lock: io.Lock, folder: io.Stat? }

fn out_in(folder: Path) -> Path { "{folder}/out" }

// Makes the folder if it's missing. Fails with :busy if another run has it.
fn lock(path: Path) -> Locked {
  opened = io.Folder.open_or_create(path)
  Locked { lock: opened.lock(0s), folder: opened.stat() }
}

fn leads_to(path: Path, folder: io.Stat?) -> Bool {
  io.stat(path) is some(found) and folder is some(expected) and found.is_same_file(expected)
}

pub fn Hold.new(path: Path) -> Hold {
  out = lock(out_in(path)) catch io.Error { reason: :busy, .. } {
    fail error.other("another gather is using {out_in(path).display()}")
  }

  Hold { path, out }
}

pub fn Hold.out_path(self) -> Path { out_in(@path) }

fn Hold.has_out(self) -> Bool { leads_to(@out_path(), @out.folder) }

// Takes whatever is now at out/, and makes a folder there if that isn't one.
fn Hold.regain_out(edit self) {
  path = @out_path()
  if io.stat(path)?.kind is not some(:folder) { io.remove(path) }
  @out = lock(path)
}

// Calls `write` with out/ in place. If out/ goes meanwhile, it's regained and written again.
pub fn Hold.write<E>(edit self, write: fn(edit Hold) fails E) {
  loop {
    if not @has_out() { @regain_out() }
    write(edit self) catch e {
      if @has_out() { fail e }
      continue
    }

    if @has_out() { return }
  }
}
