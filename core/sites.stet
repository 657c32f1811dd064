// Where in the caller's code a call was made. Each different text is kept once, and a record has
// just a number for it.

// One more than its text's position in the table.
pub type Site { id: u32 }

Site is Equal

pub const no_site = Site { id: 0 }

// A text is never removed, so a Site means the same for the table's life.
pub type Sites { texts: Set<Text> = Set() }

pub fn Sites.new() -> Sites { Sites {} }

// Returns none if the text hasn't been added. The empty text is always there, as `no_site`.
pub inline fn Sites.find(self, text: Str) -> Site? {
  claim if result is some(site) { @glossary().means(site, site_of(text)) }

  if text.is_empty() { no_site } else { Site { id: u32((try @texts.position(text)) + 1) } }
}

pub inline fn Sites.add(edit self, text: Str) -> Site {
  claim @glossary().means(result, site_of(text)) and @glossary().follows((old self).glossary())

  @find(text) else @add_new(text)
}

pub fn Sites.text(self, site: Site) -> Text? {
  claim every text: Text? {
    if @glossary().means(site, text) { result == text }
  }

  if site == no_site { none } else { @texts.key_at(site.id - 1) }
}

// Makes room for more texts, unless there are none yet, since a small table is quick to grow.
pub fn Sites.reserve(edit self, more: Int) {
  claim @glossary() == (old self).glossary()

  if not @texts.is_empty() { @texts.reserve(more) }
}

fn Sites.add_new(edit self, text: Str) -> Site {
  @texts.add(text)
  Site { id: u32(@texts.size) }
}

// The site of each record in a list, by its index. It's kept apart from the records, and stops at
// the last that has had a site, so that it takes no memory if none has.
pub type SiteColumn { sites: List<Site> = [] }

pub fn SiteColumn.new() -> SiteColumn { SiteColumn {} }

pub inline fn SiteColumn.get(self, index: Int) -> Site { @sites.get(index) else no_site }

// Every new record has to be set, even to `no_site`, or it would have the last one's site.
pub inline fn SiteColumn.set(edit self, index: Size, site: Site) {
  claim every i: Int {
    @get(i) == if i == index { site } else { (old self).get(i) }
  }

  if index < @sites.size {
    @sites[index] = site
  } else if site != no_site {
    @sites.grow_to(index, no_site)
    @sites.push(site)
  }
}

// What reports show for the text that a call was given.
pub spec fn site_of(text: Str) -> Text? {
  if text.is_empty() { none } else { copy text }
}

// A table's texts in order, apart from how they're stored.
pub spec data Glossary { texts: List<Text> }

pub spec fn Sites.glossary(self) -> Glossary { Glossary { texts: @texts.keys() } }

// Whether a site is one of the table's, and stands for this text.
pub spec fn Glossary.means(self, site: Site, text: Text?) -> Bool {
  opaque

  if site == no_site { return text is none }
  text is some(known) and @texts.get(site.id - 1) == known
}

pub spec fn Glossary.follows(self, was: Glossary) -> Bool {
  opaque

  was.texts.is_prefix_of(@texts)
}

// A site keeps its meaning as the table grows.
proof fn sites_keep_meaning(was: Glossary, now: Glossary, site: Site, text: Text?) {
  about now.follows(was), was.means(site, text)
  claim if now.follows(was) and was.means(site, text) { now.means(site, text) }
}
