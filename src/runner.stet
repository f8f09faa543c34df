// Runs the analysis on one core or on all of them, and writes its results.
import cli
import cores
import io
import system { Disk, Fs }
import ./analyzer { Settings, analyze_on_one_core }
import ./batch { Rejection }
import ./early_sync { DraftWatcher, run_syncer, stop_syncer }
import ./pipeline { Jobs, Schedule, Worker }
import ./second_reading { with_death }
import ./source { Source }

// With fewer lines than this in a window, passing it between cores costs more than it saves.
pub const min_shared_interval = 256

// `annotated` says where the annotated trace goes, if anywhere.
pub fn run(settings: Settings, annotated: cli.FileOrDash?, take source: Source) {
  if cores.count() == 1 or (settings.interval is some(lines) and lines < min_shared_interval) {
    run_on_one_core(settings, annotated, source)
  } else {
    run_on_all_cores(settings, annotated, source)
  }
}

// `analyze` passes on the annotated trace in pieces, and returns the report.
fn write_results(
  annotated: cli.FileOrDash?,
  analyze: fn(fn([u8]) fails io.Error) -> Text fails Rejection | io.Error,
) {
  output = annotated else return io.write_stdout(analyze(_ => {}))
  var report = ""
  io.save_or_print(output.path(), write => { report = analyze(write) })
  if output.path() is not none { io.write_stdout(report) }
}

fn run_on_one_core(settings: Settings, annotated: cli.FileOrDash?, take source: Source) {
  {
    write_results(annotated, write => analyze_on_one_core(settings, edit source, write))
  } catch Rejection(rejection) {
    fail with_death(rejection, settings.interval, source)
  }
}

// A worker can't edit a variable of the task that started it. So the source is passed through this
// to the reader, and back again for a second reading.
type SourceSlot { source: Source? }

locked port SharedSource = SourceSlot { put, remove }

fn SourceSlot.put(edit self, take source: Source) { @source = source }

fn SourceSlot.remove(edit self) -> Source { @source.take() else panic("it's always put back") }

fn run_on_all_cores(settings: Settings, annotated: cli.FileOrDash?, take source: Source) {
  with SharedSource = SourceSlot { source } {
    run_workers(settings, annotated) catch Rejection(rejection) {
      fail with_death(rejection, settings.interval, SharedSource.remove())
    }
  }
}

fn run_workers(settings: Settings, annotated: cli.FileOrDash?) {
  is_saving = annotated?.path() is not none
  with Jobs = Schedule(settings) {
    cores.each(Worker.all.size + Int(is_saving), core => {
      if Worker.all.get(core) is some(worker) {
        run_worker(worker, settings, annotated)
      } else {
        run_syncer()
      }
    })
  }
}

fn run_worker(worker: Worker, settings: Settings, annotated: cli.FileOrDash?) {
  match worker {
    :reporter => with Disk, Fs = DraftWatcher {} {
      write_results(annotated, write => {
        report = pipeline.run_reporter(settings, write)
        if stop_syncer() is some(reason) and annotated?.path() is some(path) {
          fail io.error(path, reason)
        }

        report
      })
    }
    :reader => {
      var source = SharedSource.remove()
      pipeline.run_reader((edit into) => source.read(edit into))
      SharedSource.put(source)
    }
    :namer => pipeline.run_namer()
    :replayer => pipeline.run_replayer()
  }
}
