import random

test "a lineup agrees with a plain list, as it grows to several blocks and drains" (seed: u32) {
  var rng = random.new(seed), lineup = Lineup.new(), plain = List<RandomCall>(), number = 0
  for (turns, pushes_in_ten) in [(2 * max_block_size + 1, 10), (2000, 5), (6000, 1), (100, 9)] {
    for _ in 0..turns {
      if plain.is_empty() or rng.below(10) < pushes_in_ten {
        number += 1
        lineup.push(RandomCall { number, demand: 0 })
        plain.push(RandomCall { number, demand: 0 })
      } else {
        position = rng.below(plain.size)
        expect lineup.remove(position) == plain.remove(position)
      }
    }

    expect lineup.list() == plain and lineup.size == plain.size

    // Empty blocks would make a long script slower and slower.
    expect lineup.blocks.all(block => 1 <= block.size <= max_block_size)
  }
}
