// Memory follows the live heap, and not the length of the trace.
//
// Each type that outlasts a window has a `footprint` in its .tests file, which counts the items in
// its collections. These traces keep a small heap, and never use the same number twice.
import ./analyzer { Analyzer, Settings }
import ./death_log { DeathLog }
import ./batch

type Habit = new_ids | large_objects | new_roots | new_fields | wide_objects | reused_ids

// The lines for one turn. Object 0 is always alive.
fn turn_of(habit: Habit, turn: Int) -> Text {
  id = 1000 + turn
  match habit {
    :new_ids => "alloc {id} 8 r1 # new {turn % 5}\nstore 0 {1 + turn % 3} {id}\n# a comment\n"
    :large_objects => "alloc {id} {100_000 + turn} r1\nstore {id} 0 {id}\n"
    :new_roots => "alloc {id} 8 r{id << 32}\nroot r{id << 32} null\n"
    :new_fields => "store 0 {8 * id} 0\nstore 0 {8 * id} null\n"
    :wide_objects => "alloc {id} 8 r1\nstore {id} 400 0\nstore {id} {id << 32} {id}\n"
    :reused_ids => "root r1 null\nalloc {1000 + turn / 2} 8 r1\n"
  }
}

const ring_size = 40

// Object 0 holds a ring of the objects from 1.
fn ring() -> Text {
  var text = "alloc 0 8 r0\n"
  for id in 1..=ring_size { text.add("alloc {id} 8 r1\nstore {id - 1} 0 {id}\n") }
  "{text}store {ring_size} 0 1\nroot r1 null\n"
}

// Moving the way in backward makes each sweep put the whole ring back, which calls for a searcher.
fn move_way_in(turn: Int) -> Text { "store 0 0 {ring_size - turn % ring_size}\nstore 1 1 null\n" }

test "a longer trace with the same live heap takes no more room" {
  habit = each(Habit.all)
  is_searching = each(false, true)

  // The small nursery is collected at each allocation, and the large one never is.
  settings = each(
    Settings { annotates: true },
    Settings { death_log: DeathLog(50) },
    Settings { annotates: true, nurseries: [8, 1 << 40], lists_sites: true },
  )
  var program = Analyzer(settings), work = settings.new_batch()
  var footprints = List<Int>()
  for window in 0..200 {
    work.window.text.clear()
    if window == 0 { work.window.text.extend(ring()) }
    for turn in 20 * window..20 * (window + 1) {
      work.window.text.extend(turn_of(habit, turn))
      if is_searching { work.window.text.extend(move_way_in(turn)) }
    }

    program.read(edit work)
    expect work.rejection is none
    if window == 2 { expect (program.wanted_lines() is not none) == is_searching }
    footprints.push(analyzer.footprint(program) + batch.footprint(work))
  }

  // It wavers by a few items, with where a searcher starts. Losing one in each window would
  // add 180.
  expect (try footprints[20..].max()) <= (try footprints[..20].max()) + 20
}
