// A window of the trace on its way through the program, with all that's made from it.
//
// Its methods are the stages, in order. Each has state of its own, and takes the batches in order.
import io
import ./annotation { Obituary }
import ./cutter { Cutter }
import ./death_log { Death }
import ./merlin { Graveyard }
import ./names { Names, Script }
import ./report { Report }
import ./trace { ObjectId, SyntaxError }
import ./tracker { Misuse, Tracker }
import ./window { Window }

// A window's events and names are numbered in 32 bits, so a longer interval is cut short.
const max_lines = 1 << 30

// A use of an object that isn't alive is a misuse, until its death has been found.
pub type Reason = mistake(SyntaxError) | misuse(Misuse) | dead(Death)

pub data Rejection { line: Int, reason: Reason }

pub fn Rejection.message(self) -> Text {
  reason: Text = match @reason {
    :mistake(mistake) => mistake.message
    :misuse(misuse) => misuse.message()
    :dead(death) => "object {death.object} died at line {death.line}"
  }

  "line {@line}: {reason}"
}

pub type Batch {
  annotates: Bool,
  logs_deaths: Bool,
  pub window: Window = Window(),
  pub readonly is_last: Bool = false,
  read_error: io.Error? = none,
  script: Script = Script {},
  graveyard: Graveyard = Graveyard {},

  // Its line is counted from the start of the window, until the batch is settled.
  pub readonly rejection: Rejection? = none,

  // These stay empty unless it annotates or logs deaths.
  dead_ids: List<ObjectId> = [],
  obituaries: List<Obituary> = [],
  pub readonly annotated: List<u8> = [],
}

pub fn Batch.new(annotates: Bool, logs_deaths: Bool) -> Batch { Batch { annotates, logs_deaths } }

// A failure to read waits until the lines before it have been dealt with.
pub fn Batch.fill(
  edit self,
  edit cutter: Cutter,
  line_count: Int?,
  read: fn(edit [u8]) -> Int fails io.Error,
) {
  cutter.next(edit @window.text, line_count.map(count => min(count, max_lines)), read) catch e {
    @read_error = e
  }

  @is_last = cutter.has_ended
}

pub fn Batch.resolve(edit self, edit names: Names) { names.resolve(@window.events, edit @script) }

pub fn Batch.replay(edit self, edit tracker: Tracker) {
  @graveyard.clear()
  if @window.mistake is some(mistake) { @reject(@window.events.count(), :mistake(mistake)) }
  tracker.replay(@window, @script, edit @graveyard) catch refusal {
    @reject(refusal.event, :misuse(refusal.misuse))
  }

  // The lines before a rejected one are still annotated.
  tracker.collect(edit @graveyard)
}

// Takes the place of `replay`, for a batch that comes after a rejected line.
pub fn Batch.abandon(edit self) { @graveyard.clear() }

fn Batch.reject(edit self, event: Int, reason: Reason) {
  @rejection = Rejection { line: @window.line_of(event), reason }
  @window.cut_before(event)
}

pub fn Batch.release(edit self, edit names: Names) {
  @dead_ids.clear()
  if @annotates or @logs_deaths {
    for object in @graveyard.dead { @dead_ids.push(names.id_of(object)) }
  }

  names.release(@graveyard.dead)
}

pub fn Batch.settle(edit self, edit report: Report) {
  if edit @rejection is some(rejection) {
    rejection.line += report.lines
    report.stop_tuning()
  }

  @obituaries.clear()
  report.add(@window, @script, @graveyard, @dead_ids, edit @obituaries)
  if edit @rejection is some(rejection)
      and rejection.reason is :misuse(:not_alive(object))
      and report.death_log?.find(object) is some(death) {
    rejection.reason = :dead(death)
  }
}

pub fn Batch.annotate(edit self) {
  if @annotates {
    annotation.annotate(@window.text, @window.events.ends, edit @obituaries, edit @annotated)
  }
}

pub fn Batch.finish(self, write: fn([u8]) fails io.Error) fails Rejection | io.Error {
  write(@annotated)
  if @rejection is some(rejection) { fail rejection }
  if @read_error is some(error) { fail error }
}
