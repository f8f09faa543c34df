import random
import ./batch { Reason, Rejection }
import ./model { Model, line_for, random_trace }
import ./model_misuse { misused_trace }
import ./model_report { Output, expected_output, lines_for, rows_of }
import ./model_tuning { expected_tuning, lines_with_sites }

// An analyzer with one batch, which it uses for every window, as the command does.
type Rig { analyzer: Analyzer, batch: Batch, annotated: List<u8> = [] }

fn Rig.new(settings: Settings) -> Rig {
  Rig { analyzer: Analyzer(settings), batch: settings.new_batch() }
}

fn Rig.read_window(edit self, lines: [Text]) fails Rejection {
  @batch.window.text.clear()
  for line in lines { @batch.window.text.extend("{line}\n") }
  @analyzer.read(edit @batch)
  @annotated.extend(@batch.annotated)
  if @batch.rejection is some(rejection) { fail rejection }
}

// Collects after every so many lines, and stops at a rejected one.
fn Rig.read(edit self, lines: [Text], interval: Interval) fails Rejection {
  for window in lines.chunks(interval) { @read_window(window) }
}

// Reads as many lines as the analyzer asks for, and returns that count.
fn Rig.read_wanted(edit self, line: fn(Int) -> Text) -> Int {
  count = @analyzer.wanted_lines() else 10_000
  @read_window(List.filled_by(count, n => line(@analyzer.report.lines + n)))
  count
}

// Returns the annotated trace and the report.
fn analyze(lines: [Text], interval: Interval, settings: Settings = Settings {}) -> (Text, Text) {
  var rig = Rig(Settings { ..settings, annotates: true })
  rig.read(lines, interval)
  (rig.annotated.utf8_lossy(), rig.analyzer.report.text())
}

fn message_for(lines: [Text], interval: Interval, settings: Settings = Settings {}) -> Text? {
  var rig = Rig(settings)
  rig.read(lines, interval) catch rejection { return rejection.message() }
  none
}

// What someone who reads a line would take from it: its event, and then each of its comments.
fn parts_of(line: Str) -> List<Text> { line.split('#').map(part => "{part.trim()}") }

// Sizes for nurseries. Some are just an object's size, or a sum of a few, and the last holds a
// whole trace.
const capacities: List<Capacity> = [
  1,
  8,
  16,
  24,
  99,
  250,
  1000,
  65_534,
  200_000_000,
  1 << 39,
  1 << 41,
  1 << 50,
]

// When it collects.

test "it collects as often as it's told to" {
  var rig = Rig(Settings { interval: 3 })
  for _ in 0..2 { expect rig.read_wanted(n => "alloc {n} 8 r{n}") == 3 }
}

test "by default, it collects less often as the heap grows, once collections are costly" {
  for size in [10_000, 20_000] {
    var rig = Rig(Settings {})
    rig.read_window(["alloc 0 8 r0"])

    // Each push leaves the rest of the stack with no support, and then its bottom is used.
    pushes = List.filled_by(size, i => i + 1).flat_map(n => {
      lines: List<Text> = ["alloc {n} 8 r{n % 2}", "store {n} 0 {n - 1}", "store 0 0 null"]
      lines
    })

    rig.read_window(pushes)
    expect rig.analyzer.wanted_lines() == size + 1
  }
}

test "garbage doesn't pile up" {
  var rig = Rig(Settings {})
  for _ in 0..3 {
    _ = rig.read_wanted(n => "alloc {n} 8 r0")
    expect rig.analyzer.wanted_lines() is none and rig.analyzer.tracker.heap_size() == 1
  }
}

// What it writes.

test "all that's written agrees with the model, at any interval" (seed: u64) {
  var rng = random.new(seed)
  top = [1, 2, 3, default_top, 1000][rng.below(5)]
  settings = Settings { top }
  lines = lines_for(random_trace(seed, 100))
  texts = lines.map(line => line.text)
  (annotated, report) = analyze(texts, 1, settings)
  expect Output { annotated, report: rows_of(report) } == expected_output(lines, top)
  for interval in [3, 20, 1000] {
    expect analyze(texts, interval, settings) == (annotated, report)
  }

  // Its own annotations are dropped and worked out again.
  expect analyze(annotated.lines().map(line => "{line}"), 20, settings) == (annotated, report)
}

test "the tables for tuning agree with the model, and change nothing else" (seed: u64) {
  var rng = random.new(seed)
  nurseries = List.filled_by(rng.below(4), _ => capacities[rng.below(capacities.size)])
  lists_sites = nurseries.is_empty() or rng.chance(0.7)
  top = [1, 2, 3, 1000, 1000][rng.below(5)]
  settings = Settings { top, nurseries, lists_sites }
  lines = lines_with_sites(random_trace(seed, 100), seed)
  texts = lines.map(line => line.text)
  (annotated, report) = analyze(texts, 1, settings)
  (usual_annotated, usual_report) = analyze(texts, 1000, Settings { top })
  expect annotated == usual_annotated
  expect rows_of(report)
    == rows_of(usual_report) + expected_tuning(lines, nurseries, lists_sites, top)
  for interval in [3, 20, 1000] {
    expect analyze(texts, interval, settings) == (annotated, report)
  }

  expect analyze(annotated.lines().map(line => "{line}"), 20, settings) == (annotated, report)
}

test "the largest numbers get through to the output" {
  (annotated, report) = analyze(
    ["alloc 18446744073709551615 0 r0", "alloc 0 9223372036854775807 r0", "root r0 null"],
    9,
  )
  expect annotated.contains("r0 # dead: 18446744073709551615\n")
  expect report.contains("1  9,223,372,036,854,775,807  root r0 null")
}

// Comments and CRs.

test "the only deaths in the output are true, and the other comments are kept" (seed: u64) {
  var rng = random.new(seed), model = Model(), lines = List<Text>(), expected = List<List<Text>>()
  notes = ["", "why?", "dead: code", "dead: 1 or 2", "not dead: 1"]
  stale = ["dead:", "dead: 1", "dead: 7 140230000000016"]
  gaps = ["", " ", " ", "  ", "\t"]
  for event in random_trace(seed, 60) {
    var line = line_for(event), parts = parts_of(line_for(event))
    while rng.chance(0.6) {
      is_note = rng.chance(0.5)
      comment = try rng.choice(if is_note { notes[..] } else { stale[..] })
      line.add("{try rng.choice(gaps)}# {comment}")
      if is_note { parts.push(comment) }
    }

    earlier_deaths = model.deaths.size
    model.apply(event)
    victims = model.deaths[earlier_deaths..].map(death => "{death.object}")
    if not victims.is_empty() { parts.push("dead: {victims.join(" ")}") }
    lines.push("{line}{try rng.choice(gaps)}{if rng.chance(0.1) { "\r" } else { "" }}")
    expected.push(parts)
  }

  (annotated, report) = analyze(lines, 1)
  expect annotated.lines().map(line => parts_of(line)) == expected
  for interval in [5, 1000] { expect analyze(lines, interval) == (annotated, report) }
  expect analyze(annotated.lines().map(line => "{line}"), 1000) == (annotated, report)
}

test "no event is ignored, whichever of the lines end in CR alone" (seed: u64) {
  var rng = random.new(seed), text = ""
  events = random_trace(seed, rng.between(1, 6))
  comments = ["", "", "", " # why?", "#", " # dead: 1", " # why? # dead: 1 "]
  for event in events {
    for start in [try rng.choice(["", " ", "# run"]), line_for(event)] {
      text.add("{start}{try rng.choice(comments)}{try rng.choice(["\r", "\n", "\n", "\r\n"])}")
    }
  }

  var rig = Rig(Settings {})
  rig.read_window([text]) catch rejection {
    expect rejection.reason is :mistake(_) and text.replace("\r\n", "").has('\r')
    return
  }

  expect rig.analyzer.report.text().starts_with("{events.size} event")
}

// The second line kills an object, so its copy gains an annotation.
test "the annotated copy of a trace is accepted with the same deaths, wherever its CRs are" {
  pieces = ["", "\r", " ", "#", "x", "# dead: 7", " # dead:"]
  ending = "{each(pieces)}{each(pieces)}{each(pieces)}{each(pieces)}"
  lines: List<Text> = ["alloc 1 8 r0", "alloc 2 8 r0", ""].map(start => "{start}{ending}")
  for count in 1..=lines.size {
    (annotated, _) = analyze(lines[..count], 9) catch _ { return }
    (again, _) = analyze(annotated.trim_suffix("\n").split('\n').map(line => "{line}"), 9)
    expect again.replace("\r", "") == annotated.replace("\r", "")
    expect annotated.contains(" # dead: 1\n") == (count > 1)
  }
}

// Rejections.

test "a trace is rejected at its first misuse, and annotated up to there" (seed: u64) {
  var rng = random.new(seed), model = Model()
  events = random_trace(seed, 120)

  // Repeating an event is a misuse if an object of its has died since, or it allocates a live one.
  cut = rng.between(1, 100)
  for event in events[..cut] { model.apply(event) }
  repeat = rng.choice(events.filter(event => model.misuse(event) is not none)) else return
  lines = lines_for(events[..cut].list() + [repeat] + events[cut..].list())
  before = lines[..lines_for(events[..cut].list() + [repeat]).size - 1]
  for interval in [1, 3, 20, 1000] {
    var rig = Rig(Settings { annotates: true })
    expect rig.read(lines.map(line => line.text), interval) fails Rejection { .. }
    reason = Reason.misuse(try model.misuse(repeat))
    expect rig.batch.rejection == Rejection { line: before.size + 1, reason }
    expect rig.annotated == expected_output(before, default_top).annotated.bytes
  }
}

test "each misuse has its line and its reason" {
  expect message_for(["alloc 1 8 r0", "", "alloc 1 8 r1"], 1)
    == "line 3: object 1 is allocated again while it's still alive"
  expect message_for(["alloc 1 9223372036854775807 r0", "alloc 2 1 r0"], 1)
    == "line 2: the allocations add up to more than 9223372036854775807 bytes"
}

test "a log names just the deaths that few have followed, at any interval" (seed: u64) {
  misused = misused_trace(seed, 120)
  limit = each(1, 2, 5, 1000)
  for interval in [1, 3, 20, 1000] {
    expect message_for(misused.lines, interval, Settings { death_log: DeathLog(limit) })
      == misused.message(is_remembered: misused.later_deaths < limit)
  }
}

// For src/memory.tests.
pub fn footprint(analyzer: Analyzer) -> Int {
  names.footprint(analyzer.names)
    + tracker.footprint(analyzer.tracker)
    + report.footprint(analyzer.report)
    + (analyzer.death_log.map(log => death_log.footprint(log)) else 0)
}
