// A room's rank is its id, except that those below 10 have none.
fn rank_by_id(room: u32, _address: u64) -> u32 {
  if room < 10 { 0 } else { room }
}

// Returns the signposts of a page that these rooms have put blocks in.
fn after(rooms: [u32]) -> (u32?, u32?) {
  var signposts = Signposts.new()
  for room in rooms { signposts.put_up(0x1000, 0x1008, room, rank_by_id) }
  (signposts.first(0x1fff), signposts.second(0x1fff))
}

test "the latest room has the first signpost, and the highest ranked of the others has the second" {
  expect after([30, 20]) == (20, 30)
  expect after([30, 20, 1]) == (1, 30) and after([20, 30, 1]) == (1, 30)
}

test "a room of no rank gets no second signpost, and nor does one that keeps the first" {
  expect after([1, 2]) == (2, none) and after([20, 20]) == (20, none)
}

test "a room that takes the first signpost back gives up the second" {
  expect after([30, 20, 30]) == (30, 20)
}

test "a long block may share the page at either end" {
  var signposts = Signposts.new()
  signposts.put_up(0x1000, 0x1007, 20, rank_by_id)
  signposts.put_up(0x3ff8, 0x3fff, 30, rank_by_id)
  signposts.put_up(0x1008, 0x3ff7, 1, rank_by_id)
  expect signposts.first(each(0x1000, 0x2000, 0x3000)) == 1
  expect signposts.second(0x1000) == 20 and signposts.second(0x3000) == 30
}
