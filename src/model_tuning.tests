// The tables that --nursery should add, worked out from README.md. A nursery here is a list of its
// objects, and a collection asks the model which of them a trace of the heap has found.
// It shares no code with the program.
import ./model { Model }
import ./model_report { Line, rows_of }

type Fate = died_young | promoted | too_large | still_young

// An object is known by the event that allocated it, counted from 1, since ids are used again.
data Placed { born: Int, bytes: Int, fate: Fate }

// `promotions` has the bytes that each collection promoted.
data History { objects: List<Placed> = [], promotions: List<Int> = [] }

fn history_of(lines: [Line], size: Int) -> History {
  var model = Model(), history = History {}, inside = List<Placed>()
  for index, event in lines.filter_map(line => line.event) {
    if event is :alloc(new) {
      object = Placed { born: index + 1, bytes: new.bytes, fate: :too_large }
      if new.bytes > size {
        history.objects.push(object)
      } else {
        if inside.sum(each => each.bytes) + new.bytes > size {
          collected = traced(inside, model, :promoted)
          history.promotions.push(bytes_of(collected, :promoted))
          history.objects.extend(collected)
          inside.clear()
        }

        inside.push(object)
      }
    }

    model.apply(event)
  }

  history.objects.extend(traced(inside, model, :still_young))
  history
}

fn traced(inside: [Placed], model: Model, if_alive: Fate) -> List<Placed> {
  alive = model.live_births()
  inside.map(each => Placed {
    ..each,
    fate: if alive.has(each.born) { if_alive } else { :died_young },
  })
}

fn bytes_of(objects: [Placed], fate: Fate) -> Int {
  objects.filter(each => each.fate == fate).sum(each => each.bytes)
}

fn survival_of(objects: [Placed]) -> Text {
  promoted = bytes_of(objects, :promoted)
  collectable = promoted + bytes_of(objects, :died_young)
  if collectable == 0 { return "-" }
  "{100 * promoted / collectable}.{1000 * promoted / collectable % 10}%"
}

fn cells(numbers: [Int]) -> Text { numbers.map(number => number.with_commas()).join(" ") }

fn nursery_table(lines: [Line], sizes: [Int]) -> Text {
  var text = "Nurseries, in bytes\n"
  text.add("size collections died young promoted too large still young worst survival\n")
  for size in sizes {
    History { objects, promotions } = history_of(lines, size)
    classes = Fate.all.map(fate => bytes_of(objects, fate))
    text.add("{cells([size, promotions.size])} {cells(classes)} ")
    text.add("{cells([promotions.max() else 0])} {survival_of(objects)}\n")
  }

  text
}

// Returns the rows that follow the usual report's.
pub fn expected_tuning(lines: [Line], sizes: [Int]) -> List<Text> {
  rows_of("\n{nursery_table(lines, sizes)}")
}
