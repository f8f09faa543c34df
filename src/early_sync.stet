// Syncs the annotated trace while it's still being written, so that the sync which ends the save
// has little left to wait for. The save itself is std's, and is no different for this.
import system { Disk, FileId, Fs, FsError, OpenFile, Overwrite }
import tasks

const draft_changed = tasks.Notify.new()

pub type DraftState {
  // The disk is asked to start whenever this much more has been written. A test makes it small, so
  // that a short trace is synced early too.
  step: Int = 16 << 20,
  file: FileId? = none,
  unsynced_bytes: Int = 0,
  is_syncing: Bool = false,
  is_closed: Bool = false,
  failure: FsError? = none,
}

pub locked port Draft = DraftState { begin, add, start_sync, end_sync, close, sync_failure }

default Draft = DraftState {}

type SyncRequest = sync(FileId) | stop

fn DraftState.begin(edit self, file: FileId) { @file = file }

fn DraftState.add(edit self, bytes: Int) {
  @unsynced_bytes += bytes
  if @unsynced_bytes >= @step and not @is_syncing { draft_changed.wake_all() }
}

fn DraftState.start_sync(edit self) -> SyncRequest? {
  if @is_closed { return :stop }
  file = try @file
  if @unsynced_bytes < @step { return none }
  @unsynced_bytes = 0
  @is_syncing = true
  :sync(file)
}

fn DraftState.end_sync(edit self, failure: FsError?) {
  @is_syncing = false
  @failure = @failure else failure
  draft_changed.wake_all()
}

// Allows no more syncs, and says whether the last one has ended.
fn DraftState.close(edit self) -> Bool {
  if not replace(edit @is_closed, true) { draft_changed.wake_all() }
  not @is_syncing
}

fn DraftState.sync_failure(self) -> FsError? { @failure }

// A save doesn't hand out its file, so this notes it as the calls go by.
pub data DraftWatcher {}

pub DraftWatcher is Disk {
  fn draft(self, folder: OpenFile, name: [u8], overwrite: Overwrite, mode: Int?) -> Disk.draft {
    answer = Disk.draft(folder, name, overwrite, mode)
    if answer is :ok(file) { Draft.begin(file.id()) }
    answer
  }

  fn write_at(self, file: OpenFile, at: Int, data: [u8]) -> Disk.write_at {
    answer = Disk.write_at(file, at, data)
    Draft.add(data.size)
    answer
  }

  forward open, open_like, open_to_change, open_above, save_target, draft_in_turn, draft_like
  forward create_to_replace, publish, copy_range, read_at, read_at_yielding, sync, sync_yielding
  forward resize, reserve, truncate_and_reopen, size, stat_file, lock, is_locked, sync_parent
  forward unlink, keep_open, free_space, close, real_path
}

pub DraftWatcher is Fs {
  forward begin, read, write, list, list_with_stat, stat_path, prefetch, mkdir, mkdir_above
  forward rename, remove
}

// This needs a thread of its own, since it blocks.
pub fn run_syncer() {
  while draft_changed.wait_for_item(() => Draft.start_sync()) is :ok(:sync(file)) {
    Draft.end_sync(if Disk.sync(file, false) is :failed(reason) { reason } else { none })
  }
}

// A system may report a lost write only once. So the save has to fail if this returns a failure.
pub fn stop_syncer() -> FsError? {
  if draft_changed.wait_until(() => Draft.close()) { Draft.sync_failure() } else { :canceled }
}
