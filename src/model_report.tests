// What the command should write for a trace, worked out from README.md and the model's deaths.
// It shares no code with the program.
import ./model { Death, Model, line_for }
import ./trace { Event }

// A line of the trace, which is only a comment if it has no event.
pub data Line { event: Event?, text: Text }

// Adds comments, so that lines and events are numbered differently.
pub fn lines_for(events: [Event]) -> List<Line> {
  var lines = List<Line>()
  for index, event in events {
    if index % 11 == 3 { lines.push(Line { event: none, text: "# a comment" }) }
    comment = if index % 7 == 5 { "  # Main.java:{index}" } else { "" }
    lines.push(Line { event, text: "{line_for(event)}{comment}" })
  }

  lines
}

data Killer { line: Int, is_store: Bool, text: Text, victims: List<Death> }

pub data Output { annotated: Text, report: List<Text> }

// Leaves out how the columns are lined up.
pub fn rows_of(report: Str) -> List<Text> { report.lines().map(row => squeezed(row)) }

fn squeezed(text: Str) -> Text { text.words().list().join(" ") }

pub fn expected_output(lines: [Line], top: Int) -> Output {
  var model = Model(), annotated = "", killers = List<Killer>()
  for index, line in lines {
    earlier_deaths = model.deaths.size
    if line.event is some(event) { model.apply(event) }
    victims = copy model.deaths[earlier_deaths..]
    annotated.add(line.text)
    if not victims.is_empty() {
      annotated.add(" # dead: {victims.map(death => "{death.object}").join(" ")}")
      is_store = line.event is some(:store(_))
      killers.push(Killer { line: index + 1, is_store, text: line.text, victims })
    }

    annotated.add("\n")
  }

  sections = [
    totals(lines.filter_map(line => line.event), model),
    histogram("events", model.deaths, death => death.time.events - death.birth.events),
    histogram("bytes allocated", model.deaths, death => death.time.bytes - death.birth.bytes),
    ranking("Stores", killers.filter(killer => killer.is_store), top),
    ranking("Root changes", killers.filter(killer => not killer.is_store), top),
  ]

  Output { annotated, report: rows_of(sections.join("\n")) }
}

fn tally(sizes: [Int]) -> Text { "{sizes.size.with_commas()} {sizes.sum().with_commas()}" }

fn sizes_of(deaths: [Death]) -> List<Int> { deaths.map(death => death.bytes) }

fn number_of(count: Int, noun: Str) -> Text {
  if count == 1 { "1 {noun}" } else { "{count.with_commas()} {noun}s" }
}

fn totals(events: [Event], model: Model) -> Text {
  allocated = events.filter_map(event => if event is :alloc(new) { Int(new.bytes) } else { none })
  kinds = [
    number_of(allocated.size, "allocation"),
    number_of(events.count(event => event is :store(_)), "store"),
    number_of(events.count(event => event is :root(_)), "root change"),
  ]

  """
    {number_of(events.size, "event")}: {kinds.join(", ")}

    objects bytes
    allocated {tally(allocated)}
    died {tally(sizes_of(model.deaths))}
    alive at the end {tally(model.live_sizes())}

    """
}

data Row { from: Int, to: Int, deaths: List<Death> }

fn histogram(clock: Str, deaths: [Death], lifetime: fn(Death) -> Int) -> Text {
  if deaths.is_empty() { return "Lifetimes in {clock}: nothing died\n" }
  var rows = List<Row>(), from = 0, to = 0
  while deaths.any(death => lifetime(death) >= from) {
    if deaths.any(death => lifetime(death) <= to) {
      rows.push(Row { from, to, deaths: deaths.filter(death => from <= lifetime(death) <= to) })
    }

    (from, to) = (to + 1, 2 * to + 1)
  }

  most = rows.map(row => row.deaths.size).max() else panic("something died")
  var text = "Lifetimes in {clock}\nfrom to objects bytes so far\n"
  for row in rows {
    per_thousand = 1000 * deaths.count(death => lifetime(death) <= row.to) / deaths.size
    bar = "#".repeat((30 * row.deaths.size + most - 1) / most)
    text.add("{row.from.with_commas()} {row.to.with_commas()} {tally(sizes_of(row.deaths))}")
    text.add(" {per_thousand / 10}.{per_thousand % 10}% {bar}\n")
  }

  text
}

fn ranking(kind: Str, killers: [Killer], top: Int) -> Text {
  if killers.is_empty() { return "{kind} that killed the most bytes: none\n" }
  ranked = killers.sorted_by(killer => (-sizes_of(killer.victims).sum(), killer.line))
  var text = "{kind} that killed the most bytes\nline objects bytes event\n"
  for killer in ranked.first_items(top) {
    text.add("{killer.line} {tally(sizes_of(killer.victims))} {killer.text}\n")
  }

  text
}
