import ./sites { Sites }

// The piece numbered 64 times `time` ends at that time.
fn grave_at(time: Int) -> Grave {
  Grave {
    number: 64 * time,
    size: u64(time) + 5,
    ended_at: time,
    allocator: u32(time % 3),
    epitaph: blank,
  }
}

test "a grave is found until it's forgotten" {
  (count, kept) = (each(0, 1, 33, 5000), each(0, 1, 700, 5000))
  var graveyard = Graveyard.new()
  for time in 0..count {
    graveyard.add(grave_at(time))
    graveyard.forget(time + 1 - kept, most: 2)
  }

  for time in 0..=count {
    expect graveyard.find(64 * time)
      == if count - kept <= time < count { grave_at(time) } else { none }
    expect graveyard.find(64 * time + 1) is none
  }
}

test "only so many are forgotten at once, and the oldest go first" {
  var graveyard = Graveyard.new()
  for time in 0..10 { graveyard.add(grave_at(time)) }
  graveyard.forget(10, most: 4)
  expect graveyard.find(64 * 3) is none and graveyard.find(64 * 4) == grave_at(4)
}

test "each grave has its own epitaph, wherever the first and the last are among the blank ones" {
  (first, last, kept) = (each(0, 1, 70, 250), each(70, 280, 300), each(1, 40, 300))
  var graveyard = Graveyard.new(), sites = Sites.new(), graves = List<Grave>()
  for time in 0..300 {
    site = sites.add(if first <= time <= last and time % 3 != 2 { "s{time}" } else { "" })
    epitaph = if time % 2 == 0 {
      Epitaph { ..blank, carved: site }
    } else {
      Epitaph { ..blank, freed: site }
    }

    graves.push(Grave { ..grave_at(time), epitaph })
    graveyard.add(graves[time])
    if time % 7 == 0 { graveyard.forget(time + 1 - kept, most: 7) }
    for grave in graves.last_items(kept) { expect graveyard.find(grave.number) == grave }
  }
}

test "blank epitaphs take no memory" {
  var graveyard = Graveyard.new()
  for time in 0..200 { graveyard.add(grave_at(time)) }
  expect graveyard.epitaphs.is_empty()
}
