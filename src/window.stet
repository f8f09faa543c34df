// The lines between one collection and the next.
//
// Any of their events may turn out to have killed something, so they wait here to be annotated. The
// next collection settles all of them.
import ./annotation { add_without_annotations, has_annotation }
import ./cutter { is_whole_lines }
import ./events { Events, Newborn, Step, position_in_window }
import ./trace { Event, SyntaxError }
import ./scanner { Scanner, tape_of }

const large_place = u32.max_value()

pub type Window {
  // Whole lines, each ending with LF.
  pub text: List<u8> = [],
  pub readonly events: Events = Events {},

  // The field or root of each event that has large_place instead.
  large_places: Map<Int, u64> = Map(),

  // What's wrong with the line after the last event. Nothing after it has been scanned, and its LF
  // is the last of the events' ends.
  pub readonly mistake: SyntaxError? = none,

  // For each line that's blank or only a comment, the number of events before it.
  fillers: List<Int> = [],
}

pub fn Window.new() -> Window { Window {} }

// Finds the events in the text.
pub fn Window.scan(edit self) {
  require is_whole_lines(@text)

  // No text can crash the scanner or the plain parser, unless it has too many lines for a window.
  claim never panics except [position_in_window]

  if @scan_lines(is_tidy: false) { return }
  @text = tidied(@text)
  _ = @scan_lines(is_tidy: true)
}

// Gives up and returns false at a line that has to be tidied.
fn Window.scan_lines(edit self, is_tidy: Bool) -> Bool {
  proved require is_whole_lines(@text)
  claim never panics except [position_in_window]
  claim @text == old @text
  claim result or not @text.is_empty()

  @events.clear()
  @fillers.clear()
  @mistake = none
  @large_places.clear()
  var reader = Scanner(), at: Size = 0
  loop {
    invariant at <= @text.size, @events.stores <= @events.count()

    at = reader.scan(@text, at, edit @events)
    if at == @text.size { break }
    end = at + @text[at..].find_or_end('\n')
    line = @text[at..end]
    at = end + 1
    if not is_tidy and (line.ends_with("\r") or is_annotated(line)) { return false }
    parsed = trace.parse(line) catch mistake {
      @mistake = mistake
      @events.ends.push(end)
      break
    }

    if parsed is some(event) {
      if event is :alloc(new) { reader.forget(new.object) }
      @add(event)
      @events.ends.push(end)
    } else {
      @fillers.push(@events.count())
    }
  }

  true
}

fn Window.add(edit self, event: Event) {
  step = match event {
    :alloc(new) => {
      name = @events.new_name(new.object)
      position = position_in_window(@events.count())
      @events.newborns.push(Newborn { name, event: position, bytes: new.bytes })
      Step { kind: :alloc, target: name, place: @pack(new.root) }
    }
    :store(store) => {
      @events.stores += 1
      owner = @events.new_name(store.object)
      Step {
        kind: :store,
        owner,
        target: @events.new_name(store.target),
        place: @pack(store.field),
      }
    }
    :root(change) => Step {
      kind: :root,
      target: @events.new_name(change.target),
      place: @pack(change.root),
    }
  }

  @events.steps.push(step)
}

fn Window.pack(edit self, place: u64) -> u32 {
  if place < large_place { return u32(place) }
  @large_places[@events.count()] = place
  large_place
}

// Returns the field or root that an event writes to.
pub inline fn Window.unpack_place(self, event: Int, place: u32) -> u64 {
  if place != large_place { place } else { @large_place_of(event) }
}

fn Window.large_place_of(self, event: Int) -> u64 {
  @large_places.get(event) else panic("a large place is kept when it's packed")
}

pub fn Window.is_store(self, event: Int) -> Bool { @events.steps[event].kind is :store }

// Drops the CR of each CR LF, and the events' annotations.
fn tidied(text: [u8]) -> List<u8> {
  claim is_whole_lines(result)

  var output = List<u8>()
  for line in text[..text.size - 1].split('\n') {
    bare = line.strip_suffix("\r") else line
    if is_annotated(bare) {
      add_without_annotations(edit output, bare)
    } else {
      output.extend(bare)
    }

    output.push('\n')
  }

  output
}

// A line that's only a comment is never annotated, whatever it says.
fn is_annotated(line: [u8]) -> Bool { has_annotation(line) and not trace.is_filler(line) }

pub fn Window.line_count(self) -> Int { @events.count() + @fillers.size }

// Events are counted from 0, and lines from 1.
pub fn Window.line_of(self, event: Int) -> Int {
  event + 1 + @fillers.partition_point(events_before => events_before <= event)
}

fn Window.start_of(self, event: Int) -> Int {
  (@text[..@events.ends[event]].find_last('\n') else -1) + 1
}

pub fn Window.text_of(self, event: Int) -> [u8] { @text[@start_of(event)..@events.ends[event]] }

// All that's after the event's first #. Its old annotations were dropped when it was scanned.
pub fn Window.comment_of(self, event: Int) -> [u8] { @text_of(event).cut('#').1 else [] }

// Drops the text of a rejected line, and all that's after it.
pub fn Window.cut_before(edit self, event: Int) { @text.truncate(@start_of(event)) }
