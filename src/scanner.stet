// A quick way to read lines in the form that tracers write: single spaces, objects of up to 16
// digits, and other numbers of up to 8. Any other line is left for src/trace.stet.
//
// Most events only use objects that were mentioned just before. Those are recognized by their
// digits, and get the same name without being turned into numbers.
part digits, usual_lines, scan_rules, line_lemmas

import masks
import ./events { Events, Name, Newborn, Step, null_name }
import ./trace { Allocation, Event, RootChange, Store, is_number, spells, words_of }

// How far the scanner may look before the start of a line, and after it.
const behind = 16
const ahead = 80

// This many lines are read with no calls, so that the loop's values can stay in registers.
const run_size = 128
const recent_bits = 9

// A run that starts by here can number its events and names in 32 bits.
const last_run_start = (1 << 32) - 1 - 2 * run_size

// It can only be used for one window, since it remembers that window's names.
pub type Scanner {
  // For each value of `slot`, the last id that had it, and that id's name.
  recent_ids: [Digits; 1 << recent_bits] = [no_digits; 1 << recent_bits],
  recent_names: [Name; 1 << recent_bits] = [null_name; 1 << recent_bits],

  // What the current run will add to the events. Each new id has 16 bytes, and a line has up to
  // two.
  steps: [Step; run_size] = [Step { kind: :alloc }; run_size],
  ends: [Int; run_size] = [0; run_size],
  newborns: [Newborn; run_size] = [Newborn {}; run_size],
  new_ids: [u8; 32 * run_size] = [0; 32 * run_size],
}

pub fn Scanner.new() -> Scanner {
  claim result.has_names_in([])

  Scanner {}
}

inline fn slot(low_digits: u64) -> Int {
  Int((low_digits *% 0x9e37_79b9_7f4a_7c15) >> (64 - recent_bits))
}

// Call this for an id that's allocated by a line that the scanner didn't read.
pub fn Scanner.forget(edit self, id: u64) {
  claim every at in 0..1 << recent_bits {
    @recent_ids[at] == no_digits or @recent_ids[at] == (old @recent_ids)[at]
  }

  claim @recent_names == old @recent_names

  var low: u64 = 0, rest = id
  for _ in 0..8 {
    low = (low << 8) | (rest % 10)
    rest /= 10
  }

  @recent_ids[slot(low)] = no_digits
}

// Reads lines from `start` for as long as it can, and returns where it stopped. It stops at any
// line that has a CR or may be annotated.
pub simd fn Scanner.scan(edit self, text: [u8], start: Size, edit events: Events) -> Size {
  proved require start <= text.size, events.stores <= events.count()
  proved require tape_of(events).is_aligned(), @has_names_in(events.ids)
  claim never panics
  claim start <= result <= text.size, events.stores <= events.count()
  claim tape_of(events).is_aligned(), @has_names_in(events.ids)

  // For each line that it passes, it adds just the event that the plain parser would return.
  claim tape_of(events).adds_lines(tape_of(old events), text, start, result)

  spec earlier = tape_of(events)
  proof adds_no_lines(earlier, text, start)
  var at: Size = start
  if at < behind { return at }
  loop {
    invariant start <= at <= text.size, events.stores <= events.count()
    invariant tape_of(events).is_aligned(), @has_names_in(events.ids)
    invariant tape_of(events).adds_lines(earlier, text, start, at)

    if max(events.count(), events.ids.size) > last_run_start { return at }
    first_event = u32(events.count())
    first_name = Name(events.ids.size)
    var count = 0, names = 0, births = 0, roots = 0
    spec var tape = tape_of(events)
    while count < run_size and at <= text.size - ahead {
      invariant 0 <= count <= run_size,
        0 <= births,
        0 <= roots,
        births + roots <= count,
        0 <= names <= 2 * count
      invariant start <= at <= text.size, at >= behind, count > 0 or tape == tape_of(events)
      invariant tape.steps == events.steps + @steps[..count],
        tape.ends == events.ends + @ends[..count]
      invariant tape.newborns == events.newborns + @newborns[..births]
      invariant events.ids.is_prefix_of(tape.ids), @has_new_ids(tape.ids, first_name, names)
      invariant tape.is_aligned(), tape.adds_lines(earlier, text, start, at)

      spec before = tape
      var ids: ProofOnly<List<u64>> = proof_only(tape.ids)
      around = text[at - behind..at + ahead]
      head = around.load_le64(behind) & 0xffff_ffff_ffff
      stops = find_stops(around[behind..])
      if around[behind + stops.a] != ' ' { break }

      var end: Size = 0
      if head == store_head {
        line = read_store(text, at, around, stops) else break
        end = line.end
        owner = @name(line.owner, first_name, edit names, edit ids)
        target = if line.target is some(id) {
          @name(id, first_name, edit names, edit ids)
        } else {
          null_name
        }

        @steps[count] = Step { kind: :store, owner, target, place: line.field }
      } else if head == alloc_head {
        line = read_alloc(text, at, around, stops) else break
        end = line.end
        name = @new_name(line.object, first_name, edit names, edit ids)
        @steps[count] = Step { kind: :alloc, target: name, place: line.root }
        @newborns[births] = Newborn { name, event: first_event + u32(count), bytes: line.bytes }
        births += 1
      } else if head == root_head {
        line = read_root(text, at, around, stops) else break
        end = line.end
        target = if line.target is some(id) {
          @name(id, first_name, edit names, edit ids)
        } else {
          null_name
        }

        @steps[count] = Step { kind: :root, target, place: line.root }
        roots += 1
      } else {
        break
      }

      @ends[count] = end
      spec tape = Tape {
        steps: tape.steps + [@steps[count]],
        ends: tape.ends + [end],
        newborns: events.newborns + @newborns[..births],
        ids,
      }

      prove tape.steps[..before.steps.size] == before.steps
      proof adds_a_line(earlier, before, tape, text, start, at, end)
      count += 1
      at = end + 1
    }

    if count == 0 { return at }
    events.steps.extend(@steps[..count])
    events.ends.extend(@ends[..count])
    events.newborns.extend(@newborns[..births])
    events.stores += count - births - roots
    add_ids(@new_ids, names, edit events.ids)
    prove events.ids == tape.ids
    prove tape_of(events) == tape
    if count < run_size { return at }
  }
}

// `count` is how many new names the run has so far, and they start at `first_name`. Proofs
// keep the id of every name in `ids`.
inline fn Scanner.name(
  edit self,
  id: Digits,
  first_name: Name,
  edit count: Int,
  edit ids: ProofOnly<List<u64>>,
) -> Name {
  proved require is_id(id), @has_new_ids(ids, first_name, count)
  claim @has_new_ids(ids, first_name, count),
    (old ids).is_prefix_of(ids),
    old count <= count <= old count + 1
  claim null_name < result < ids.size and ids[result] == id.value()

  at = slot(id.low)
  if @recent_ids[at].low == id.low and @recent_ids[at].high == id.high { return @recent_names[at] }
  @new_name(id, first_name, edit count, edit ids)
}

inline fn Scanner.new_name(
  edit self,
  id: Digits,
  first_name: Name,
  edit count: Int,
  edit ids: ProofOnly<List<u64>>,
) -> Name {
  proved require is_id(id), @has_new_ids(ids, first_name, count)
  claim @has_new_ids(ids, first_name, count),
    (old ids).is_prefix_of(ids),
    old count <= count <= old count + 1
  claim null_name < result < ids.size and ids[result] == id.value()

  spec before = @new_ids
  name = first_name + Name(count)
  @new_ids.store_le64(16 * count, id.high)
  @new_ids.store_le64(16 * count + 8, id.low)
  proof {
    loaded_word_has_bytes(@new_ids, 16 * count)
    loaded_word_has_bytes(@new_ids, 16 * count + 8)
    prove @new_ids[16 * count..16 * count + 16] == id.bytes()
    prove every earlier in 0..count {
      @new_ids[16 * earlier..16 * earlier + 16] == before[16 * earlier..16 * earlier + 16]
    }
  }

  ids = proof_only(ids + [u64(id.value())])
  count += 1
  @recent_ids[slot(id.low)] = id
  @recent_names[slot(id.low)] = name
  name
}
