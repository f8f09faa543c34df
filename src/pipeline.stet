// Runs the stages side by side, on four workers.
//
// A stage that has state belongs to one worker, so the state stays in that core's cache. Scanning
// and annotating have none, and are done by whichever worker is idle.
import io
import tasks
import ./analyzer { Settings }
import ./batch { Batch }
import ./cutter { Cutter }
import ./names { Names }
import ./tracker { Tracker }

const max_batches = 10

// A window of more lines than this is large, and then fewer are under way, to save memory.
const large_window = 16_384
const max_large_batches = 2

pub type Worker = reporter | reader | namer | replayer

table Stage | owner: Worker? {
  read      | :reader
  scan      | none
  resolve   | :namer
  replay    | :replayer
  release   | :namer
  settle    | :reporter
  annotate  | none
  write     | :reporter
}

const job_ready = tasks.Notify.new()

// Windows are numbered from 0.
type Job { stage: Stage, number: Int, batch: Box<Batch> }

pub type Schedule {
  settings: Settings,
  waiting: List<Job> = [],
  spare: List<Box<Batch>> = [],

  // How many jobs each stage has been given.
  started: [Int; 8] = [0; 8],
  finished_windows: Int = 0,
  tracker_wants: Int? = none,
  has_read_all: Bool = false,
  is_stopped: Bool = false,
}
  // However far the reader could get ahead, only so many windows are under way.
  claim @started[Int(Stage.read)] - @finished_windows <= max_batches
  claim every job in @waiting { job.stage is not :read }

pub fn Schedule.new(settings: Settings) -> Schedule { Schedule { settings } }

pub locked port Jobs = Schedule { take_job, finish_job, wanted_lines, set_wanted_lines, stop }

type Answer = work(Job) | go_home

// Returns none if the worker has to wait.
fn Schedule.take_job(edit self, worker: Worker) -> Answer? {
  // A stage that has state gets each window in turn, and always on the same worker.
  claim if result is some(:work(given)) and given.stage.owner is some(owner) {
    owner == worker
      and given.number == (old @started)[Int(given.stage)]
      and @started[Int(given.stage)] == given.number + 1
  }

  if @is_stopped { return :go_home }
  job = if worker is :reader and @may_read() {
    batch = @spare.pop() else Box.of(@settings.new_batch())
    Job { stage: :read, number: @started[Int(Stage.read)], batch }
  } else {
    @waiting.remove(try @choose(worker))
  }

  @started[Int(job.stage)] += 1
  :work(job)
}

// The reader scans most of what it reads, while that's still in its cache.
fn Schedule.may_read(self) -> Bool {
  limit = if (@wanted_lines() else 0) > large_window { max_large_batches } else { max_batches }
  not @has_read_all
    and @started[Int(Stage.read)] - @finished_windows < limit
    and @waiting.count(job => job.stage is :scan) < 2
}

// The jobs are in order of their numbers, and a stage that has an owner has to take them that way.
fn Schedule.choose(self, worker: Worker) -> Int? {
  @waiting.find_where(job => job.stage.owner == worker and job.number == @started[Int(job.stage)])
    else @waiting.find_where(job => job.stage.owner is none)
}

fn Schedule.finish_job(edit self, take job: Job) {
  @has_read_all |= job.batch.is_last
  if job.stage is :write {
    @finished_windows += 1
    @spare.push(take job.batch)
    return wake(:reader)
  }

  job.stage = if job.stage is :settle and not @settings.annotates {
    :write
  } else {
    Stage.all[Int(job.stage) + 1]
  }

  wake(job.stage.owner)
  at = @waiting.partition_point(other => other.number < job.number)
  @waiting.insert(at, job)
}

// With none, this wakes them all.
fn wake(worker: Worker?) {
  for each in Worker.all {
    if worker is none or worker == each { job_ready.derive(Int(each)).wake_all() }
  }
}

fn Schedule.wanted_lines(self) -> Int? { @settings.interval else @tracker_wants }

fn Schedule.set_wanted_lines(edit self, lines: Int?) { @tracker_wants = lines }

fn Schedule.stop(edit self) {
  @is_stopped = true
  wake(none)
}

fn serve<E>(worker: Worker, run_own: fn(Stage, edit Batch) fails E) fails E {
  while job_ready.derive(Int(worker)).wait_for_item(() => Jobs.take_job(worker))
      is :ok(:work(taken)) {
    var job = taken
    match job.stage {
      :scan => job.batch.window.scan()
      :annotate => job.batch.annotate()
      else => run_own(job.stage, edit job.batch.value)
    }

    Jobs.finish_job(job)
  }
}

pub fn run_reader(read: fn(edit [u8]) -> Int fails io.Error) {
  var cutter = Cutter()
  serve(:reader, (_, edit batch) => batch.fill(edit cutter, Jobs.wanted_lines(), read))
}

pub fn run_namer() {
  var names = Names()
  serve(:namer, (stage, edit batch) => {
    if stage is :resolve { batch.resolve(edit names) } else { batch.release(edit names) }
  })
}

pub fn run_replayer() {
  var tracker = Tracker(), has_rejected = false
  serve(:replayer, (_, edit batch) => {
    if has_rejected { return batch.abandon() }
    batch.replay(edit tracker)
    has_rejected = batch.rejection is not none
    Jobs.set_wanted_lines(tracker.wanted_lines())
  })
}

// Passes on the annotated trace in pieces, and returns the report. It's the only worker that fails,
// so the failure is always the one that's first in the trace.
pub fn run_reporter(settings: Settings, write: fn([u8]) fails io.Error) -> Text {
  var report = settings.new_report(), death_log = settings.death_log, is_complete = false
  serve(:reporter, (stage, edit batch) => {
    if stage is :settle { return batch.settle(edit report, edit death_log) }
    batch.finish(write)
    is_complete = batch.is_last
    if is_complete { Jobs.stop() }
  })

  if not is_complete { panic("nothing cancels the reporter") }
  report.text()
}
