import ./mesh { Mesh }

// Returns idle trunks for A-B, with two circuits, and B-C, with one, and the hops from A to C.
fn chain() -> (Trunks, Hop, Hop) {
  var net = Mesh.new()
  for name in ["A", "B", "C"] { net.add_switch(name) }
  net.add_link("A", "B", 2)
  net.add_link("B", "C", 1)
  [a, b, c] = net.switches.by_id.ids() else panic("three switches")
  [ab, bc] = net.links.ids() else panic("two links")
  (Trunks.new(net.links), Hop { from: a, to: b, link: ab }, Hop { from: b, to: c, link: bc })
}

test "calls in both directions share a link's circuits, up to its capacity" {
  var (trunks, ab, _) = chain()
  first = trunks.open()
  second = trunks.open()
  third = trunks.open()
  expect trunks.seize(first, ab)
  expect trunks.seize(second, ab.reversed())
  expect not trunks.seize(third, ab)
  expect trunks.seized(ab.link) == 2 and trunks.path(third).is_empty()
}

test "circuits are given back from the far end of the path" {
  var (trunks, ab, bc) = chain()
  call = trunks.open()
  expect trunks.seize(call, ab) and trunks.seize(call, bc)
  expect trunks.free_last(call) == bc
  expect trunks.seized(ab.link) == 1 and trunks.seized(bc.link) == 0
  expect trunks.free_last(call) == ab
  expect trunks.free_last(call) is none
}

test "a release frees its own call's circuits and no others" {
  var (trunks, ab, bc) = chain()
  long = trunks.open()
  short = trunks.open()
  expect trunks.seize(long, ab) and trunks.seize(long, bc) and trunks.seize(short, ab)
  expect trunks.release(long) == [ab, bc]
  expect trunks.seized(ab.link) == 1 and trunks.seized(bc.link) == 0
  expect trunks.release(short) == [ab]
  expect trunks.seized(ab.link) == 0
}
