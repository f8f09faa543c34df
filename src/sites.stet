// Adds up what each site in the traced program allocated and killed. A site is an event's comment.
part site_rules

import unicode
import ./heap { ObjectRef }
import ./histogram { Tally }
import ./nursery { Nursery, Share, survival }
import ./origins { Origin, Time }
import ./ranking { Limit }

const no_comment = "(none)"

type SiteId = index of Sites.sites

type Site {
  name: List<u8>,
  allocated: Tally = Tally {},

  // These are about the objects that it allocated. Lifetimes can add up to more than an Int holds.
  died: Tally = Tally {},
  total_life: i128 = 0,
  share: Share = Share(),

  // These are about its own events.
  killings: Int = 0,
  killed: Tally = Tally {},
}

pub type Sites {
  sites: List<Site> = [],
  ids: Map<List<u8>, SiteId> = Map(),

  // The site that allocated the object in each of the heap's places.
  birthplaces: SideTable<ObjectRef, SiteId> = SideTable.new(),

  // A name is put together here, so that finding a known site doesn't allocate.
  name: List<u8> = [],
}

pub fn Sites.new() -> Sites { Sites {} }

fn write_name(edit name: List<u8>, comment: [u8]) {
  name.clear()
  for word in comment.words() {
    if not name.is_empty() { name.push(' ') }
    name.extend(word)
  }

  if name.is_empty() { name.extend(no_comment) }
}

fn Sites.find_or_add(edit self, comment: [u8]) -> SiteId {
  write_name(edit @name, comment)
  if @ids.get(@name) is some(known) { return known }
  @sites.push(Site { name: @name })
  id = SiteId.at(@sites, @sites.size - 1)
  @ids[@name] = id
  id
}

// Every call has to have the same nursery, if any, and it has to have been told first.
pub fn Sites.add_birth(
  edit self,
  comment: [u8],
  object: ObjectRef,
  origin: Origin,
  nursery: read Nursery?,
) {
  spec before = old @totals()
  claim @totals()
    == Totals { ..before, objects: before.objects + 1, bytes: before.bytes + origin.bytes }
  claim if nursery is some(followed) and (old self).is_within(followed.collections) {
    @has_gained(
      old self,
      followed,
      if origin.bytes <= followed.capacity { origin.bytes } else { 0 },
    )
  }

  id = @find_or_add(comment)
  @birthplaces.items.grow_to(Int(object) + 1, id)
  @birthplaces[object] = id
  edit site = @sites[id]
  site.allocated.add(origin.bytes)
  if nursery is some(followed) { site.share.add_birth(followed, origin) }
}

pub fn Sites.add_death(
  edit self,
  object: ObjectRef,
  origin: Origin,
  time: Time,
  nursery: read Nursery?,
) {
  spec before = old @totals()
  claim @totals() == Totals { ..before, dead_bytes: before.dead_bytes + origin.bytes }
  claim if nursery is some(followed) and (old self).is_within(followed.collections) {
    @has_gained(old self, followed, if followed.has(origin) { -origin.bytes } else { 0 })
  }

  edit site = @sites[@birthplaces[object]]
  site.died.add(origin.bytes)
  site.total_life += time.bytes - origin.birth.bytes
  if nursery is some(followed) { site.share.add_death(followed, origin) }
}

pub fn Sites.add_killing(edit self, comment: [u8], killed: Tally) {
  spec before = old @totals()
  claim @totals() == Totals {
    ..before,
    killed_objects: before.killed_objects + killed.objects,
    killed_bytes: before.killed_bytes + killed.bytes,
  }

  id = @find_or_add(comment)
  edit site = @sites[id]
  site.killings += 1
  site.killed.objects += killed.objects
  site.killed.bytes += killed.bytes
}

fn Site.mean_life(self) -> Text {
  if @died.objects == 0 { "-" } else { Int(@total_life / @died.objects).with_commas() }
}

pub fn Sites.allocation_table(self, top: Limit) -> Text {
  @table_of(
    "Sites that allocated the most bytes",
    ["objects", "bytes", "alive", "mean life"],
    top,
    site => if site.allocated.objects > 0 { site.allocated.bytes } else { none },
    site => [
      site.allocated.objects.with_commas(),
      site.allocated.bytes.with_commas(),
      (site.allocated.bytes - site.died.bytes).with_commas(),
      site.mean_life(),
    ],
  )
}

pub fn Sites.killing_table(self, top: Limit) -> Text {
  @table_of(
    "Sites that killed the most bytes",
    ["events", "objects", "bytes"],
    top,
    site => if site.killings > 0 { site.killed.bytes } else { none },
    site => [
      site.killings.with_commas(),
      site.killed.objects.with_commas(),
      site.killed.bytes.with_commas(),
    ],
  )
}

pub fn Sites.promotion_table(self, top: Limit, nursery: Nursery) -> Text {
  @table_of(
    "Sites that had the most bytes promoted from a nursery of {nursery.capacity.with_commas()}",
    ["promoted", "survival"],
    top,
    site => {
      promoted = site.share.promoted_from(nursery)
      if promoted > 0 { promoted } else { none }
    },
    site => {
      promoted = site.share.promoted_from(nursery)
      [promoted.with_commas(), survival(promoted, site.share.died_young)]
    },
  )
}

// The rows are ranked by `bytes_of`, which returns none for a site that isn't to be listed.
fn Sites.table_of(
  self,
  title: Str,
  headings: List<Text>,
  top: Limit,
  bytes_of: fn(Site) -> Int?,
  cells_of: fn(Site) -> List<Text>,
) -> Text {
  var listed = List<(Int, SiteId)>()
  for id: SiteId, site in @sites {
    if bytes_of(site) is some(bytes) { listed.push((bytes, id)) }
  }

  if listed.is_empty() { return "{title}: none\n" }
  listed.sort_by(((bytes, id)) => (-bytes, @sites[id].name[..]))
  var rows: List<List<Text>> = [headings + ["site"]]
  for (_, id) in listed.first_items(top) {
    rows.push(cells_of(@sites[id]) + [@sites[id].name.utf8_lossy()])
  }

  "{title}\n{unicode.format_table(rows, headings.map(_ => unicode.Align.right))}"
}
