// The best sectors that the search has found so far.
import ./score { Laced, Score, comes_first }
import ./wheel { Flange, Mounting, Wheel }

// One sector's spokes, and how they're repeated around the wheel.
pub type Entry {
  pub readonly mounting: Mounting,
  pub readonly repeats: Int,
  pub readonly sector: List<Laced>,
  pub readonly score: Score,
  spoke_set: List<List<Int>>,  // each flange's angles over the whole wheel, in sorted order
}

pub fn Entry.new(
  mounting: Mounting,
  repeats: Int,
  take sector: List<Laced>,
  score: Score,
) -> Entry {
  by_flange = Flange.all.map(flange => {
    angles = sector.filter(laced => laced.spoke.flange == flange).map(laced => laced.angle)
    angles.flat_map(angle => List.filled(repeats, angle)).sorted()
  })

  Entry { mounting, repeats, sector, score, spoke_set: by_flange.sorted() }
}

pub type Shortlist { pub readonly capacity: Int, pub readonly entries: List<Entry> = [] }
  where capacity >= 1
  claim @entries.size <= @capacity
  // The entries are in order, best first. All have the same number of spokes, since a pattern with
  // fewer is usually just one of these with some left out.
  claim is_ranked(@entries)
  // No two use the same set of spokes.
  claim @entries.all_distinct(entry => entry.spoke_set)

pub spec fn is_ranked(entries: [Entry]) -> Bool {
  every j in 0..entries.size {
    every i in 0..j { may_follow(entries[j].score, entries[i].score) }
  }
}

pub spec fn may_follow(later: Score, earlier: Score) -> Bool {
  later.spokes == earlier.spokes and not comes_first(later, earlier)
}

pub fn Shortlist.new(capacity: Int) -> Shortlist { Shortlist { capacity } }

pub spec fn Shortlist.is_for(self, wheel: Wheel) -> Bool {
  every entry in @entries { entry.mounting.wheel == wheel }
}

pub fn Shortlist.most_spokes(self) -> Int { @entries.first()?.score.spokes else 0 }

// Whether an entry with this score could earn a place. A tie goes to the earlier entry.
pub fn Shortlist.has_room_for(self, score: Score) -> Bool {
  worst = @entries.last() else return true
  score.beats(worst.score) or (score.spokes == worst.score.spokes and @entries.size < @capacity)
}

// Of the entries that use the same set of spokes, only the best is kept. The others are mostly the
// same wheel, turned or seen from the other side.
pub fn Shortlist.offer(edit self, take entry: Entry) {
  claim every kept in @entries { kept == old entry or (old @entries).has(kept) }

  if not @has_room_for(entry.score) { return }

  @entries.retain(kept => kept.score.spokes == entry.score.spokes)
  prove @entries.all_distinct(kept => kept.spoke_set)
  if @entries.find_where(kept => kept.spoke_set == entry.spoke_set) is some(twin) {
    if not entry.score.beats(@entries[twin].score) { return }
    proof distinct_without(@entries, twin, kept => kept.spoke_set)
    @entries.remove(twin)
  }

  place = @entries.find_where(kept => entry.score.beats(kept.score)) else @entries.size
  prove @entries.all_distinct(kept => kept.spoke_set)
  prove is_ranked(@entries)
  proof insert_keeps_rank(@entries, place, entry)
  @entries.insert(place, entry)
  @entries.truncate(@capacity)
}

proof fn insert_keeps_rank(entries: [Entry], place: Int, entry: Entry) {
  require is_ranked(entries), 0 <= place <= entries.size
  require every kept in entries { kept.score.spokes == entry.score.spokes }
  require every i in 0..place { not comes_first(entry.score, entries[i].score) }
  require place == entries.size or comes_first(entry.score, entries[place].score)
  claim is_ranked(entries[..place] + [entry] + entries[place..])
}
