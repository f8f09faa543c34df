// The rules of a nursery as README.md gives them, for one that does keep a list of the live
// objects.
part of nursery

spec data Plain {
  capacity: Int,
  used: Int = 0,

  // The live objects that are in the nursery, and those that aren't.
  inside: List<Origin> = [],
  outside: List<Origin> = [],
  collections: Int = 0,
  died_young: Int = 0,
  promoted: Int = 0,
  too_large: Int = 0,
  worst: Int = 0,
  last_birth: Int = 0,
}

spec fn Plain.young_bytes(self) -> Int { @inside.sum(object => object.bytes) }

spec fn Plain.collected(self) -> Plain {
  Plain {
    ..self,
    used: 0,
    inside: [],
    outside: @outside + @inside,
    collections: @collections + 1,
    promoted: @promoted + @young_bytes(),
    worst: max(@worst, @young_bytes()),
  }
}

spec fn Plain.after_birth(self, object: Origin) -> Plain {
  last_birth = object.birth.events
  if object.bytes > @capacity {
    return Plain {
      ..self,
      outside: @outside + [object],
      too_large: @too_large + object.bytes,
      last_birth,
    }
  }

  ready = if @used + object.bytes > @capacity { @collected() } else { self }
  Plain { ..ready, used: ready.used + object.bytes, inside: ready.inside + [object], last_birth }
}

spec fn Plain.after_death(self, object: Origin) -> Plain {
  if @inside.find(object) is some(at) {
    Plain {
      ..self,
      inside: @inside[..at] + @inside[at + 1..],
      died_young: @died_young + object.bytes,
    }
  } else {
    Plain { ..self, outside: @outside.filter(other => other != object) }
  }
}

spec fn Plain.is_alive(self, object: Origin) -> Bool { @inside.has(object) or @outside.has(object) }

// Says that it has the plain nursery's numbers, and knows which of the live objects are inside.
spec fn Nursery.stands_for(self, plain: Plain) -> Bool {
  @capacity == plain.capacity
    and @used == plain.used
    and @collections == plain.collections
    and @died_young == plain.died_young
    and @promoted == plain.promoted
    and @too_large == plain.too_large
    and @still_young == plain.young_bytes()
    and @worst == plain.worst
    and @emptied_at <= plain.last_birth
    and (every object in plain.inside { @has(object) and object.birth.events <= plain.last_birth })
    and every object in plain.outside {
      not @has(object) and object.birth.events <= plain.last_birth
    }
}

spec fn Nursery.classified_bytes(self) -> Int {
  @died_young + @promoted + @too_large + @still_young
}

pub spec fn Share.surviving_bytes(self) -> Int { @promoted + @still_young }

// Any later collection has promoted all that was young.
pub spec fn Share.promoted_after(self, collections: Int) -> Int {
  if @collections < collections { @surviving_bytes() } else { @promoted }
}

// These say what a birth and a death do to the bytes that the shares add up to.
pub spec fn Nursery.follows_birth(self, before: Nursery, object: Origin) -> Bool {
  surviving = before.promoted + before.still_young
  @promoted + @still_young == surviving + (if object.bytes <= @capacity { object.bytes } else { 0 })
    and if @collections == before.collections {
      @promoted == before.promoted
    } else {
      @collections > before.collections and @promoted == surviving
    }
}

pub spec fn Nursery.follows_death(self, before: Nursery, object: Origin) -> Bool {
  @collections == before.collections
    and @promoted == before.promoted
    and @still_young == before.still_young - (if @has(object) { object.bytes } else { 0 })
}
