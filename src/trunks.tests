import ./mesh { Mesh }

// Returns idle trunks for A-B, with two circuits, and B-C, with one, and the hops from A to C.
fn chain() -> (Trunks, Hop, Hop) {
  var net = Mesh.new()
  for name in ["A", "B", "C"] { net.add_switch(name) }
  net.add_link("A", "B", 2)
  net.add_link("B", "C", 1)
  [a, b, c] = net.switches.by_id.ids() else panic("three switches")
  [ab, bc] = net.links.ids() else panic("two links")
  (Trunks.new(net.links), Hop { from: a, to: b, link: ab }, Hop { from: b, to: c, link: bc })
}

test "calls in both directions share a link's circuits, up to its capacity" {
  var (trunks, ab, _) = chain()
  first = trunks.open()
  second = trunks.open()
  third = trunks.open()
  expect trunks.seize(first, ab)
  expect trunks.seize(second, ab.reversed())
  expect not trunks.seize(third, ab)
  expect trunks.seized(ab.link) == 2 and trunks.path(third).is_empty()
}

test "circuits are given back from the far end of the path" {
  var (trunks, ab, bc) = chain()
  call = trunks.open()
  expect trunks.seize(call, ab) and trunks.seize(call, bc)
  expect trunks.free_last(call) == bc
  expect trunks.seized(ab.link) == 1 and trunks.seized(bc.link) == 0
  expect trunks.free_last(call) == ab
  expect trunks.free_last(call) is none
}

test "a release frees its own call's circuits and no others" {
  var (trunks, ab, bc) = chain()
  long = trunks.open()
  short = trunks.open()
  expect trunks.seize(long, ab) and trunks.seize(long, bc) and trunks.seize(short, ab)
  expect trunks.release(long) == [ab, bc]
  expect trunks.seized(ab.link) == 1 and trunks.seized(bc.link) == 0
  expect trunks.release(short) == [ab]
  expect trunks.seized(ab.link) == 0
}

test "a resize changes how many calls its own link takes, and no other's" {
  var (trunks, ab, bc) = chain()
  first = trunks.open()
  second = trunks.open()
  expect trunks.seize(first, bc) and not trunks.seize(second, bc)
  trunks.resize(bc.link, 2)
  expect trunks.seize(second, bc)
  expect trunks.capacity(bc.link) == 2 and trunks.capacity(ab.link) == 2

  trunks.resize(ab.link, 0)
  third = trunks.open()
  expect not trunks.seize(third, ab)
  expect trunks.capacity(ab.link) == 0 and trunks.capacity(bc.link) == 2
}

test "a link that's resized below its busy count takes no call, and shrinks as it's freed" {
  var (trunks, ab, _) = chain()
  first = trunks.open()
  second = trunks.open()
  late = trunks.open()
  expect trunks.seize(first, ab) and trunks.seize(second, ab)
  trunks.resize(ab.link, 0)
  expect trunks.path(first) == [ab] and trunks.path(second) == [ab]
  expect trunks.capacity(ab.link) == 2 and not trunks.seize(late, ab)
  expect trunks.release(first) == [ab]
  expect trunks.capacity(ab.link) == 1 and not trunks.seize(late, ab)
  expect trunks.free_last(second) == ab
  expect trunks.capacity(ab.link) == 0 and not trunks.seize(late, ab)
}

test "another resize replaces the number that a link is shrinking to" {
  var (trunks, ab, _) = chain()
  first = trunks.open()
  second = trunks.open()
  expect trunks.seize(first, ab) and trunks.seize(second, ab)
  trunks.resize(ab.link, 0)
  circuits = each(1, 2, 3)
  trunks.resize(ab.link, circuits)
  expect trunks.capacity(ab.link) == max(circuits, 2)
  _ = trunks.release(first)
  _ = trunks.release(second)
  expect trunks.capacity(ab.link) == circuits
}

test "a link is full if it has no circuits, if all are busy or if it's still shrinking" {
  var (trunks, ab, bc) = chain()
  expect trunks.full_links().is_empty()
  trunks.resize(bc.link, 0)
  call = trunks.open()
  expect trunks.seize(call, ab) and trunks.full_links() == [bc.link]
  trunks.resize(ab.link, each(0, 1))
  expect trunks.full_links() == [ab.link, bc.link]
}
