part of scanner

// What the scanner's claims mean.

// The lists of an Events, which may include a run that hasn't been added yet.
pub spec data Tape { steps: List<Step>, ends: List<Int>, newborns: List<Newborn>, ids: List<u64> }

pub spec fn tape_of(events: Events) -> Tape {
  Tape { steps: events.steps, ends: events.ends, newborns: events.newborns, ids: events.ids }
}

spec fn allocations_in(steps: [Step]) -> Int { steps.count(step => step.kind is :alloc) }

pub spec fn Tape.is_aligned(self) -> Bool {
  @ends.size == @steps.size and @newborns.size == allocations_in(@steps) and @ids.size > 0
}

// The event that a step stands for, unless it has a name or a newborn that's missing.
spec fn Tape.event(self, index: Int) -> Event? {
  require 0 <= index < @steps.size

  Step { kind, owner, target, place } = @steps[index]
  if owner >= @ids.size or target >= @ids.size { return none }
  object: u64? = if target == null_name { none } else { @ids[target] }
  match kind {
    :root => :root(RootChange { root: place, target: object })
    :store => {
      if owner == null_name { return none }
      :store(Store { object: @ids[owner], field: place, target: object })
    }
    :alloc => {
      newborn = try @newborns.get(allocations_in(@steps[..index]))
      if newborn.name != target or newborn.event != index { return none }
      :alloc(Allocation { object: try object, bytes: newborn.bytes, root: place })
    }
  }
}

spec fn Tape.starts_with(self, earlier: Tape) -> Bool {
  earlier.steps.is_prefix_of(@steps)
    and earlier.ends.is_prefix_of(@ends)
    and earlier.newborns.is_prefix_of(@newborns)
    and earlier.ids.is_prefix_of(@ids)
}

// Says that it's an earlier tape, and then the event of each line from the start to the end.
pub spec fn Tape.adds_lines(self, earlier: Tape, text: [u8], start: Int, end: Int) -> Bool {
  opaque
  first = earlier.steps.size
  @is_aligned()
    and @starts_with(earlier)
    and end == @line_start(@steps.size, first, start)
    and every index in first..@steps.size {
      @event(index) is some(event)
        and is_line(text, @line_start(index, first, start), @ends[index], event)
    }
}

spec fn Tape.line_start(self, index: Int, first: Int, start: Int) -> Int {
  if first < index <= @ends.size and index > 0 { @ends[index - 1] + 1 } else { start }
}

// Says that each recent id's name stands for that id.
pub spec fn Scanner.has_names_in(self, ids: [u64]) -> Bool {
  every at in 0..1 << recent_bits {
    @recent_ids[at] == no_digits
      or (null_name < @recent_names[at] < ids.size
        and ids[@recent_names[at]] == @recent_ids[at].value())
  }
}

// Says that these are the ids that the window had before the run, and then the run's new ones.
spec fn Scanner.has_new_ids(self, ids: [u64], first_name: Int, count: Int) -> Bool {
  first_name > 0
    and 0 <= count <= 2 * run_size
    and ids.size == first_name + count
    and @has_names_in(ids)
    and every id in 0..count {
      ids[first_name + id] == number_from(@new_ids[16 * id..16 * id + 16])
    }
}

proof fn adds_no_lines(tape: Tape, text: [u8], start: Int) {
  require tape.is_aligned()
  claim tape.adds_lines(tape, text, start, start)
}

proof fn adds_a_line(
  earlier: Tape,
  before: Tape,
  after: Tape,
  text: [u8],
  start: Int,
  at: Int,
  end: Int,
) {
  require before.adds_lines(earlier, text, start, at), after.is_aligned(), after.starts_with(before)
  require after.steps.size == before.steps.size + 1, after.ends[before.steps.size] == end
  require after.event(before.steps.size) is some(event) and is_line(text, at, end, event)
  claim after.adds_lines(earlier, text, start, end + 1)

  unfold before.adds_lines(earlier, text, start, at)
}
