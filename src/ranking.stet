// Keeps the events that killed the most bytes, up to a limit.
import unicode
import ./histogram { Tally }

pub type Limit = Int where it >= 1, "has to be at least 1"

data Killer { line: Int, killed: Tally, text: Text }

// The weakest killer is first in the queue, ready to be replaced.
pub type Ranking { limit: Limit, killers: Heap<Killer> = Heap() }

pub fn Ranking.new(limit: Limit) -> Ranking { Ranking { limit } }

// Of two that killed as many bytes, the earlier line ranks higher.
fn is_weaker(a: Killer, b: Killer) -> Bool { (a.killed.bytes, b.line) < (b.killed.bytes, a.line) }

// A line has to kill more bytes than this to get in.
pub fn Ranking.bar(self) -> Int {
  if @killers.size < @limit { return -1 }
  (@killers.peek() else panic("the limit is at least 1")).killed.bytes
}

// Lines have to be offered in order. Few get in, so the text is only copied for those that do.
pub fn Ranking.offer(edit self, line: Int, killed: Tally, text: [u8]) {
  if killed.bytes <= @bar() { return }
  if @killers.size == @limit { @killers.pop(is_weaker) }
  @killers.push(
    Killer { line, killed, text: text.utf8_lossy().words().list().join(" ") },
    is_weaker,
  )
}

fn Ranking.strongest_first(self) -> List<Killer> {
  var killers = copy @killers.unordered()
  killers.sort_with((a, b) => is_weaker(b, a))
  killers
}

pub fn Ranking.text(self, title: Str) -> Text {
  if @killers.is_empty() { return "{title}: none\n" }
  var rows: List<List<Text>> = [["line", "objects", "bytes", "event"]]
  for killer in @strongest_first() {
    killed = killer.killed
    rows.push([
      "{killer.line}",
      killed.objects.with_commas(),
      killed.bytes.with_commas(),
      killer.text,
    ])
  }

  "{title}\n{unicode.format_table(rows, [:right, :right, :right])}"
}
