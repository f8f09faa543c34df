// The lines that have been read since the last collection.
//
// Any of their events may turn out to have killed something, so they wait here to be annotated. The
// next collection settles all of them.
import ./tracker { Death }

const marker = " # dead:"
const id_list = ascii_set(" 0123456789")

// An event's line is text[start..end] in its window, without the line break.
pub data EventLine { number: Int, is_store: Bool, start: Size, end: Size }

pub type Window { text: List<u8> = [], events: List<EventLine> = [], first_event: Int = 1 }

pub fn Window.new() -> Window { Window {} }

// Adds a line that's blank, or only a comment.
pub fn Window.add_filler(edit self, line: [u8]) {
  @text.extend(line)
  @text.push('\n')
}

pub fn Window.add_event(edit self, number: Int, is_store: Bool, line: [u8]) {
  start = @text.size
  @text.extend(without_annotation(line))
  @events.push(EventLine { number, is_store, start, end: @text.size })
  @text.push('\n')
}

pub fn Window.line_of(self, event: Int) -> EventLine { @events[event - @first_event] }

pub fn Window.text_of(self, line: EventLine) -> [u8] { @text[line.start..line.end] }

// An annotated trace can be edited and read again, and its old annotations may no longer be true.
fn without_annotation(line: [u8]) -> [u8] {
  at = line.find_last('#') else return line
  before = line[..at].strip_suffix(" ") else return line
  ids = line[before.size..].strip_prefix(marker) else return line
  if ids.skip(0, id_list) == ids.size { before } else { line }
}

// Returns the lines, each with the objects that died at it. The deaths have to be in order.
pub fn Window.annotated(self, deaths: [Death]) -> List<u8> {
  var output = List<u8>(), copied = 0
  for death in deaths {
    end = @line_of(death.time.events).end
    if end != copied {
      output.extend(@text[copied..end])
      output.extend(marker)
      copied = end
    }

    output.extend(" {death.object}")
  }

  output.extend(@text[copied..])
  output
}

pub fn Window.clear(edit self) {
  @first_event += @events.size
  @text.clear()
  @events.clear()
}
