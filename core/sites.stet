// Where in the caller's code a call was made. Each different text is kept once, and a record has
// just a number for it.

// One more than its text's position in the table.
pub type Site { id: u32 }

Site is Equal

pub const no_site = Site { id: 0 }

// A text is never removed, so a Site means the same for the table's life.
pub type Sites { texts: Set<Text> = Set() }

pub fn Sites.new() -> Sites { Sites {} }

// Returns none if the text hasn't been added. The empty text is always there, as `no_site`.
pub inline fn Sites.find(self, text: Str) -> Site? {
  if text.is_empty() { no_site } else { Site { id: u32((try @texts.position(text)) + 1) } }
}

pub inline fn Sites.add(edit self, text: Str) -> Site { @find(text) else @add_new(text) }

pub fn Sites.text(self, site: Site) -> Text? {
  if site == no_site { none } else { @texts.key_at(site.id - 1) }
}

// Makes room for more texts, unless there are none yet, since a small table is quick to grow.
pub fn Sites.reserve(edit self, more: Int) {
  if not @texts.is_empty() { @texts.reserve(more) }
}

fn Sites.add_new(edit self, text: Str) -> Site {
  @texts.add(text)
  Site { id: u32(@texts.size) }
}

// The site of each record in a list, by its index. It's kept apart from the records, and stops at
// the last that has had a site, so that it takes no memory if none has.
pub type SiteColumn { sites: List<Site> = [] }

pub fn SiteColumn.new() -> SiteColumn { SiteColumn {} }

pub inline fn SiteColumn.get(self, index: Int) -> Site { @sites.get(index) else no_site }

// Every new record has to be set, even to `no_site`, or it would have the last one's site.
pub inline fn SiteColumn.set(edit self, index: Size, site: Site) {
  if index < @sites.size {
    @sites[index] = site
  } else if site != no_site {
    @sites.grow_to(index, no_site)
    @sites.push(site)
  }
}
