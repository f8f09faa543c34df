// The tables that --nursery and --sites should add, worked out from README.md. A nursery here is a
// list of its objects, and a collection asks the model which of them a trace of the heap has found.
// It shares no code with the program.
import random
import ./model { Death, Model, line_for }
import ./model_report { Line, rows_of }
import ./trace { Event }

// What may follow an event on its line, and the site that it has then.
const comments: List<(Text, Text)> = [
  ("", "(none)"),
  (" #", "(none)"),
  (" # \t ", "(none)"),
  (" # dead: 1 2", "(none)"),
  (" # (none)", "(none)"),
  (" # Main.java:9", "Main.java:9"),
  ("#Main.java:9\r", "Main.java:9"),
  (" # dead: 7 # Main.java:9 # dead: 8", "Main.java:9"),
  (" # Main.java:10", "Main.java:10"),
  (" # Main.java:1", "Main.java:1"),
  ("\t#  new \t Entry ", "new Entry"),
  (" # new Entry # dead: 3", "new Entry"),
  (" # Cache#put", "Cache#put"),
  (" # Cache # dead: 3 # put", "Cache # put"),
  (" ##", "#"),
  (" # dead: code", "dead: code"),
  (" # élan", "élan"),
]

// Gives the events a few of those comments, and numbers the lines differently from the events.
pub fn lines_with_sites(events: [Event], seed: u64) -> List<Line> {
  var rng = random.new(seed), lines = List<Line>()
  chosen = List.filled_by(rng.between(1, 12), _ => comments[rng.below(comments.size)].0)
  for event in events {
    if rng.chance(0.1) { lines.push(Line { event: none, text: "# not a site" }) }
    lines.push(Line { event, text: "{line_for(event)}{chosen[rng.below(chosen.size)]}" })
  }

  lines
}

// Has an item for each event.
fn sites_of(lines: [Line]) -> List<Text> {
  lines.filter_map(line => {
    event = line_for(try line.event)
    (comments.first_where(each => event + each.0 == line.text) else panic("it's one of those")).1
  })
}

type Fate = died_young | promoted | too_large | still_young

// An object is known by the event that allocated it, counted from 1, since ids are used again.
data Placed { born: Int, bytes: Int, fate: Fate }

// `promotions` has the bytes that each collection promoted.
data History { objects: List<Placed> = [], promotions: List<Int> = [] }

fn history_of(lines: [Line], size: Int) -> History {
  var model = Model(), history = History {}, inside = List<Placed>()
  for index, event in lines.filter_map(line => line.event) {
    if event is :alloc(new) {
      object = Placed { born: index + 1, bytes: new.bytes, fate: :too_large }
      if new.bytes > size {
        history.objects.push(object)
      } else {
        if inside.sum(each => each.bytes) + new.bytes > size {
          collected = traced(inside, model, :promoted)
          history.promotions.push(bytes_of(collected, :promoted))
          history.objects.extend(collected)
          inside.clear()
        }

        inside.push(object)
      }
    }

    model.apply(event)
  }

  history.objects.extend(traced(inside, model, :still_young))
  history
}

fn traced(inside: [Placed], model: Model, if_alive: Fate) -> List<Placed> {
  alive = model.live_births()
  inside.map(each => Placed {
    ..each,
    fate: if alive.has(each.born) { if_alive } else { :died_young },
  })
}

fn bytes_of(objects: [Placed], fate: Fate) -> Int {
  objects.filter(each => each.fate == fate).sum(each => each.bytes)
}

fn survival_of(objects: [Placed]) -> Text {
  promoted = bytes_of(objects, :promoted)
  collectable = promoted + bytes_of(objects, :died_young)
  if collectable == 0 { return "-" }
  "{100 * promoted / collectable}.{1000 * promoted / collectable % 10}%"
}

fn cells(numbers: [Int]) -> Text { numbers.map(number => number.with_commas()).join(" ") }

fn nursery_table(lines: [Line], sizes: [Int]) -> Text {
  var text = "Nurseries, in bytes\n"
  text.add("size collections died young promoted too large still young worst survival\n")
  for size in sizes {
    History { objects, promotions } = history_of(lines, size)
    classes = Fate.all.map(fate => bytes_of(objects, fate))
    text.add("{cells([size, promotions.size])} {cells(classes)} ")
    text.add("{cells([promotions.max() else 0])} {survival_of(objects)}\n")
  }

  text
}

data Row { site: Text, bytes: Int, cells: Text }

fn site_table(title: Str, headings: Str, rows: [Row], top: Int) -> Text {
  if rows.is_empty() { return "Sites that {title}: none\n" }
  ranked = rows.sorted_by(row => row.site[..]).sorted_by(row => -row.bytes)
  listed = ranked.first_items(top).map(row => "{row.cells} {row.site}\n")
  "Sites that {title}\n{headings} site\n{listed.join("")}"
}

fn allocation_row(site: Str, sites: [Text], events: [Event], deaths: [Death]) -> Row? {
  var sizes = List<Int>()
  for index, event in events {
    if event is :alloc(new) and sites[index] == site { sizes.push(new.bytes) }
  }

  if sizes.is_empty() { return none }
  dead = deaths.filter(death => sites[death.birth.events - 1] == site)
  lives = dead.map(death => death.time.bytes - death.birth.bytes)
  mean = if lives.is_empty() { "-" } else { cells([lives.sum() / lives.size]) }
  alive = sizes.sum() - dead.sum(death => death.bytes)
  Row { site, bytes: sizes.sum(), cells: "{cells([sizes.size, sizes.sum(), alive])} {mean}" }
}

fn killing_row(site: Str, sites: [Text], deaths: [Death]) -> Row? {
  victims = deaths.filter(death => sites[death.time.events - 1] == site)
  if victims.is_empty() { return none }
  killers = Set.of(victims.map(death => death.time.events))
  bytes = victims.sum(death => death.bytes)
  Row { site, bytes, cells: cells([killers.size, victims.size, bytes]) }
}

fn site_tables(lines: [Line], top: Int) -> List<Text> {
  var model = Model()
  events = lines.filter_map(line => line.event)
  for event in events { model.apply(event) }
  sites = sites_of(lines)
  names = Set.of(sites).keys()
  allocations = names.filter_map(site => allocation_row(site, sites, events, model.deaths))
  killings = names.filter_map(site => killing_row(site, sites, model.deaths))
  [
    site_table("allocated the most bytes", "objects bytes alive mean life", allocations, top),
    site_table("killed the most bytes", "events objects bytes", killings, top),
  ]
}

fn promotion_table(lines: [Line], size: Int, top: Int) -> Text {
  sites = sites_of(lines)
  history = history_of(lines, size)
  rows = Set.of(sites).keys().map(site => {
    objects = history.objects.filter(each => sites[each.born - 1] == site)
    bytes = bytes_of(objects, :promoted)
    Row { site, bytes, cells: "{cells([bytes])} {survival_of(objects)}" }
  })

  title = "had the most bytes promoted from a nursery of {cells([size])}"
  site_table(title, "promoted survival", rows.filter(row => row.bytes > 0), top)
}

// Returns the rows that follow the usual report's, for lines that `lines_with_sites` made.
pub fn expected_tuning(lines: [Line], sizes: [Int], lists_sites: Bool, top: Int) -> List<Text> {
  var tables = List<Text>()
  if not sizes.is_empty() { tables.push(nursery_table(lines, sizes)) }
  if lists_sites { tables.append(site_tables(lines, top)) }
  if lists_sites and not sizes.is_empty() { tables.push(promotion_table(lines, sizes[0], top)) }
  rows_of(tables.map(each => "\n{each}").join(""))
}
