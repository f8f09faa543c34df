// What the sites add up to.
part of sites

spec data Totals {
  objects: Int,
  bytes: Int,
  dead_bytes: Int,
  killed_objects: Int,
  killed_bytes: Int,
}

spec fn Sites.totals(self) -> Totals {
  Totals {
    objects: @sites.sum(site => site.allocated.objects),
    bytes: @sites.sum(site => site.allocated.bytes),
    dead_bytes: @sites.sum(site => site.died.bytes),
    killed_objects: @sites.sum(site => site.killed.objects),
    killed_bytes: @sites.sum(site => site.killed.bytes),
  }
}

// Says that no share has heard of more collections than these.
spec fn Sites.is_within(self, collections: Int) -> Bool {
  every site in @sites { site.share.collections <= collections }
}

spec fn Sites.promoted_after(self, collections: Int) -> Int {
  @sites.sum(site => site.share.promoted_after(collections))
}

spec fn Sites.surviving_bytes(self) -> Int { @sites.sum(site => site.share.surviving_bytes()) }

// Says that the sites' shares add up to the nursery's promoted bytes, and to its young ones.
pub spec fn Sites.adds_up_to(self, nursery: Nursery) -> Bool {
  @is_within(nursery.collections)
    and @promoted_after(nursery.collections) == nursery.promoted
    and @surviving_bytes() == nursery.promoted + nursery.still_young
}

// Says that the shares have gained these young bytes, and that no more have been promoted.
spec fn Sites.has_gained(self, before: Sites, nursery: Nursery, bytes: Int) -> Bool {
  @is_within(nursery.collections)
    and @promoted_after(nursery.collections) == before.promoted_after(nursery.collections)
    and @surviving_bytes() == before.surviving_bytes() + bytes
}

// A collection promotes all that was young, with no change to the shares.
pub proof fn collection_promotes_all(sites: Sites, before: Nursery, after: Nursery) {
  claim if sites.is_within(before.collections) and after.collections > before.collections {
    sites.promoted_after(after.collections) == sites.surviving_bytes()
  }
}
