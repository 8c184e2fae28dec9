import ./meshes { one_link }
import ./scenario

const two_ways = one_link(9) + "traffic A to B 2.5\ntraffic B to A 0.01\n"

test "the seeds are those of the minimal standard generator, from 1 unless another is given" {
  parsed = scenario.parse(two_ways)
  var simulation = Simulation.new(parsed), calls = RandomCalls.new(parsed)
  for _ in 0..10_000 { _ = calls.step(parsed, edit simulation) }

  // The C++ standard gives this value for minstd_rand.
  expect calls.seed == 399_268_537
  expect RandomCalls.new(scenario.parse("seed 7")).seed == 7
}

test "the traffic lines' shares come first, and then 100 for each call" {
  traffic = scenario.parse(two_ways).traffic
  (share, owner) = each(
    (0, Owner.demand(0)),
    (249, Owner.demand(0)),
    (250, Owner.demand(1)),
    (251, Owner.call(0)),
    (350, Owner.call(0)),
    (351, Owner.call(1)),
    (450, Owner.call(1)),
  )

  // These are the lowest and the highest seed that pick this one of the 451 shares.
  seed = each(share * modulus / 451 + 1, ((share + 1) * modulus - 1) / 451)
  expect pick_owner(seed, traffic, 2) == owner
}
