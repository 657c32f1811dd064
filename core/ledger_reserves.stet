// Why a reset allocates only for a site that's new. A list or a set takes longer to grow the longer
// it is, so a reset mustn't be what grows one.
//
// A reset takes a new room, a place in `to_settle` or `retired`, and perhaps a doubt and a site.
// - A carve that takes no shortcut reserves those for one reset of every allocator, and so does a
//   new allocator. That's enough, since an empty room's reset takes nothing, and a new room's first
//   carve takes no shortcut.
// - A move can take a doubt, and a free a site, so each reserves that again. The doubt that a free
//   takes is the freed allocator's own, and a room is in each queue at most once.
// - Sites are reserved one at a time, and only while there are few. After that a reset's or a
//   free's goes in one of many small sets, and only a carve may grow the large one.

part of ledger

fn Ledger.reserve_for_resets(edit self) {
  claim identical(@books(), (old self).books())

  most_rooms = @rooms.size + @tenancies.size
  @rooms.reserve(@tenancies.size)
  @to_settle.reserve(most_rooms - @to_settle.size)
  @retired.reserve(most_rooms - @retired.size)
  @reserve_doubts()
  @reserve_site()
}

inline fn Ledger.reserve_doubts(edit self) {
  claim identical(@books(), (old self).books())

  @doubts.reserve(@tenancies.size)
}

inline fn Ledger.reserve_site(edit self) {
  claim identical(@books(), (old self).books())

  @sites.reserve()
}

inline fn Ledger.keep_carve_site(edit self, text: Str) -> Site {
  proved require @is_valid()
  claim @is_valid() and identical(self, Ledger { ..old self, sites: @sites })
  claim @sites.glossary().means(result, site_of(text))

  site = @sites.add(text)
  proof new_site_keeps_sound((old self).books(), @books())
  site
}

inline fn Ledger.keep_ending_site(edit self, text: Str) -> Site {
  proved require @is_valid()
  claim @is_valid() and identical(self, Ledger { ..old self, sites: @sites })
  claim @sites.glossary().means(result, site_of(text))

  site = @sites.add_without_pause(text)
  proof new_site_keeps_sound((old self).books(), @books())
  site
}
