// A disk for tests, on which one file can't be read.
import system { Disk, OpenFile, Stat }

// With `is_stale`, not even the file's size can be had, as with a stale NFS handle.
pub data Unreadable { file: Stat, is_stale: Bool }

fn Unreadable.covers(self, f: OpenFile) -> Bool {
  Disk.stat_file(f) is :ok(stat) and stat.is_same_file(@file)
}

pub Unreadable is Disk {
  fn read_at(self, f: OpenFile, at: Int, edit into: [u8]) -> Disk.read_at {
    if @covers(f) { :failed(:other) } else { Disk.read_at(f, at, edit into) }
  }

  fn size(self, f: OpenFile) -> Disk.size {
    if @is_stale and @covers(f) { :failed(:other) } else { Disk.size(f) }
  }

  fn stat_file(self, f: OpenFile) -> Disk.stat_file {
    if @is_stale and @covers(f) { :failed(:other) } else { Disk.stat_file(f) }
  }

  forward open, open_like, open_to_change, open_above, save_target, draft, draft_in_turn, draft_like
  forward create_to_replace, publish, copy_range, read_at_yielding, write_at, sync, sync_yielding
  forward resize, reserve, truncate_and_reopen, lock, is_locked, sync_parent, unlink, keep_open
  forward free_space, close, real_path
}
