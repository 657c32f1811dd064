// Where in the caller's code a call was made. Each different text is kept once, and a record has
// just a number for it.

import xxh

// One more than its text's position in `texts`, or else `first_late` plus its place in `late`.
pub type Site { id: u32 }

Site is Equal

pub const no_site = Site { id: 0 }

// A set takes longer to grow the larger it is. One of up to this size takes a few microseconds.
const small_size = 512

const shard_count = 512
const first_late = 1 << 31

// A text is never removed, so a Site means the same for the table's life.
pub type Sites {
  texts: Set<Text> = Set(),
  // The texts that came from a reset or a free once `texts` was large. They're spread over many
  // sets by their hashes, so that each stays small.
  late: List<Set<Text>> = [],
} where texts.size < first_late
  claim @has_each_text_once()

pub fn Sites.new() -> Sites { Sites {} }

// Returns none if the text hasn't been added. The empty text is always there, as `no_site`.
pub inline fn Sites.find(self, text: Str) -> Site? {
  claim if result is some(site) { @glossary().means(site, site_of(text)) }

  if text.is_empty() { return no_site }
  if @texts.position(text) is some(at) { Site { id: u32(at + 1) } } else { @find_late(text) }
}

// This may pause to grow a large set.
pub inline fn Sites.add(edit self, text: Str) -> Site {
  claim @glossary().means(result, site_of(text)) and @glossary().follows((old self).glossary())

  @find(text) else @add_new(text)
}

// Like `add`, but it grows only a small set. A text that goes in `late` takes longer to find.
pub inline fn Sites.add_without_pause(edit self, text: Str) -> Site {
  claim @glossary().means(result, site_of(text)) and @glossary().follows((old self).glossary())

  @find(text) else if @texts.size < small_size { @add_new(text) } else { @add_late(text) }
}

pub fn Sites.text(self, site: Site) -> Text? {
  claim every text: Text? {
    if @glossary().means(site, text) { result == text }
  }

  if site == no_site { return none }
  if site.id < first_late { return @texts.key_at(site.id - 1) }
  @late[site.id % shard_count].key_at((site.id - first_late) / shard_count)
}

// Makes room in a small table for one more text, unless there are none yet.
pub fn Sites.reserve(edit self) {
  claim @glossary() == (old self).glossary()

  if 0 < @texts.size < small_size { @texts.reserve(1) }
}

fn Sites.add_new(edit self, text: Str) -> Site {
  proved require every shard in @late { not shard.has(text) }

  @texts.add(text)
  Site { id: u32(@texts.size) }
}

fn Sites.find_late(self, text: Str) -> Site? {
  if @late.is_empty() { return none }
  shard = shard_of(text)
  late_site(shard, try @late[shard].position(text))
}

fn Sites.add_late(edit self, text: Str) -> Site {
  proved require not @texts.has(text)

  @late.grow_to(shard_count, Set())
  shard = shard_of(text)
  @late[shard].add(text)
  late_site(shard, @late[shard].size - 1)
}

fn shard_of(text: Str) -> Int { Int(xxh.xxh64(text) % shard_count) }

fn late_site(shard: Int, position: Int) -> Site {
  Site { id: u32(first_late + position * shard_count + shard) }
}

// The site of each record in a list, by its index. It's kept apart from the records, and stops at
// the last that has had a site, so that it takes no memory if none has.
pub type SiteColumn { sites: List<Site> = [] }

pub fn SiteColumn.new() -> SiteColumn { SiteColumn {} }

pub inline fn SiteColumn.get(self, index: Int) -> Site { @sites.get(index) else no_site }

// Every new record has to be set, even to `no_site`, or it would have the last one's site.
pub inline fn SiteColumn.set(edit self, index: Size, site: Site) {
  claim every i: Int {
    @get(i) == if i == index { site } else { (old self).get(i) }
  }

  if index < @sites.size {
    @sites[index] = site
  } else if site != no_site {
    @sites.grow_to(index, no_site)
    @sites.push(site)
  }
}

// What reports show for the text that a call was given.
pub spec fn site_of(text: Str) -> Text? {
  if text.is_empty() { none } else { copy text }
}

// A table's texts in order, apart from how they're stored.
pub spec data Glossary { texts: List<Text>, late: List<List<Text>> }

pub spec fn Sites.glossary(self) -> Glossary {
  Glossary { texts: @texts.keys(), late: @late.map(shard => shard.keys()) }
}

// Whether a site is one of the table's, and stands for this text.
pub spec fn Glossary.means(self, site: Site, text: Text?) -> Bool {
  opaque

  if site == no_site { return text is none }
  known = text else return false
  if site.id < first_late { return @texts.get(site.id - 1) == known }
  @shard(site.id % shard_count).get((site.id - first_late) / shard_count) == known
}

spec fn Glossary.shard(self, shard: Int) -> [Text] {
  if 0 <= shard < @late.size { @late[shard] } else { [] }
}

pub spec fn Glossary.follows(self, was: Glossary) -> Bool {
  opaque

  was.texts.is_prefix_of(@texts)
    and every shard in 0..shard_count { was.shard(shard).is_prefix_of(@shard(shard)) }
}

// So no text has two sites.
spec fn Sites.has_each_text_once(self) -> Bool {
  opaque

  every at, shard in @late {
    every text in shard { shard_of(text) == at and not @texts.has(text) }
  }
}

// A site keeps its meaning as the table grows.
proof fn sites_keep_meaning(was: Glossary, now: Glossary, site: Site, text: Text?) {
  about now.follows(was), was.means(site, text)
  claim if now.follows(was) and was.means(site, text) { now.means(site, text) }
}
