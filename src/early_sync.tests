test "an early sync is waited for, and its failure is kept"
    with Draft = DraftState { step: 1, is_syncing: true } {
  tasks.all(
    () => { expect stop_syncer() == :full },
    () => {
      _ = tasks.sleep(1s)
      Draft.end_sync(:full)
      Draft.end_sync(none)
    },
  )
}

// For a test whose trace is too short to be synced early otherwise.
pub fn syncing_after_each_write() -> DraftState { DraftState { step: 1 } }
