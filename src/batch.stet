// A window of the trace on its way through the program, with all that's made from it.
//
// Its methods are the stages, in order. Each has state of its own, and takes the batches in order.
import io
import ./annotation { Obituary }
import ./cutter { Cutter }
import ./death_log { Death, DeathLog }
import ./ledger { Killing }
import ./merlin { Graveyard }
import ./names { Names, Script }
import ./report { Report }
import ./trace { ObjectId, SyntaxError }
import ./tracker { Misuse, Tracker }
import ./window { Window }

// A window's events and names are numbered in 32 bits, so a longer interval is cut short.
const max_lines = 1 << 30

// A use of an object that isn't alive is a misuse, until its death has been found.
pub type Reason = mistake(SyntaxError) | misuse(Misuse) | dead(Death)

pub data Rejection { line: Int, reason: Reason }

pub fn Rejection.message(self) -> Text {
  reason: Text = match @reason {
    :mistake(mistake) => mistake.message
    :misuse(misuse) => misuse.message()
    :dead(death) => "object {death.object} died at line {death.line}"
  }

  "line {@line}: {reason}"
}

// One of the graveyard's dead, and the event that killed it.
data Casualty { position: u32, event: u32 }

pub type Batch {
  annotates: Bool,
  logs_deaths: Bool,
  pub window: Window = Window(),
  pub readonly is_last: Bool = false,
  read_error: io.Error? = none,
  script: Script = Script {},
  graveyard: Graveyard = Graveyard {},

  // Its line is counted from the start of the window, until the batch is settled.
  pub readonly rejection: Rejection? = none,

  // The numbers of the graveyard's dead, if it annotates or logs deaths.
  dead_ids: List<ObjectId> = [],

  // If it logs deaths, those that the log hasn't been given yet. The earliest is last.
  unlogged: List<Casualty> = [],

  // These stay empty unless it annotates.
  obituaries: List<Obituary> = [],
  pub readonly annotated: List<u8> = [],
}

pub fn Batch.new(annotates: Bool, logs_deaths: Bool) -> Batch { Batch { annotates, logs_deaths } }

// A failure to read waits until the lines before it have been dealt with.
pub fn Batch.fill(
  edit self,
  edit cutter: Cutter,
  line_count: Int?,
  read: fn(edit [u8]) -> Int fails io.Error,
) {
  cutter.next(edit @window.text, line_count.map(count => min(count, max_lines)), read) catch e {
    @read_error = e
  }

  @is_last = cutter.has_ended
}

pub fn Batch.resolve(edit self, edit names: Names) { names.resolve(@window.events, edit @script) }

pub fn Batch.replay(edit self, edit tracker: Tracker) {
  @graveyard.clear()
  if @window.mistake is some(mistake) { @reject(@window.events.count(), :mistake(mistake)) }
  tracker.replay(@window, @script, edit @graveyard) catch refusal {
    @reject(refusal.event, :misuse(refusal.misuse))
  }

  // The lines before a rejected one are still annotated.
  tracker.collect(edit @graveyard)
}

// Takes the place of `replay`, for a batch that comes after a rejected line.
pub fn Batch.abandon(edit self) { @graveyard.clear() }

fn Batch.reject(edit self, event: Int, reason: Reason) {
  @rejection = Rejection { line: @window.line_of(event), reason }
  @window.cut_before(event)
}

pub fn Batch.release(edit self, edit names: Names) {
  @dead_ids.clear()
  if @annotates or @logs_deaths {
    for object in @graveyard.dead { @dead_ids.push(names.id_of(object)) }
  }

  names.release(@graveyard.dead)
}

pub simd fn Batch.settle(edit self, edit report: Report, edit death_log: DeathLog?) {
  require @logs_deaths == (death_log is not none)

  lines_before = report.lines
  if edit @rejection is some(rejection) {
    rejection.line += lines_before
    report.stop_tuning()
  }

  @obituaries.clear()
  report.add(@window, @script, @graveyard, killing => {
    if @annotates { add_obituaries(edit @obituaries, killing, @dead_ids) }
    if @logs_deaths { add_casualties(edit @unlogged, killing) }
  })

  if edit death_log is some(log) { @log_deaths(edit log, lines_before) }
}

inline fn add_obituaries(edit obituaries: List<Obituary>, killing: Killing, ids: [ObjectId]) {
  for position in killing.victims {
    born = killing.origins[position].birth.events
    obituaries.push(Obituary { object: ids[position], born, event: killing.event })
  }
}

inline fn add_casualties(edit casualties: List<Casualty>, killing: Killing) {
  for position in killing.victims { casualties.push(Casualty { position, event: killing.event }) }
}

// Brings the log up to date, and asks it where the object died if a use of one was rejected.
fn Batch.log_deaths(edit self, edit log: DeathLog, lines_before: Int) {
  for each in reverse @unlogged {
    line = lines_before + @window.line_of(each.event)
    log.add(Death { object: @dead_ids[each.position], line })
  }

  @unlogged.clear()
  if edit @rejection is some(rejection)
      and rejection.reason is :misuse(:not_alive(object))
      and log.find(object) is some(death) {
    rejection.reason = :dead(death)
  }
}

pub fn Batch.annotate(edit self) {
  if @annotates {
    annotation.annotate(@window.text, @window.events.ends, edit @obituaries, edit @annotated)
  }
}

pub fn Batch.finish(self, write: fn([u8]) fails io.Error) fails Rejection | io.Error {
  write(@annotated)
  if @rejection is some(rejection) { fail rejection }
  if @read_error is some(error) { fail error }
}
