// The random calls that are up, oldest first. There can be 100,000, and a run takes them from
// anywhere in the line. So they're kept in blocks, and a removal only moves the rest of its block.
import ./scenario { RandomCall }

const max_block_size = 2048

pub type Lineup { pub readonly size: Size = 0, blocks: List<List<RandomCall>> = [] }
  claim @size == joined(@blocks).size

spec fn joined(blocks: [List<RandomCall>]) -> [RandomCall] {
  last = blocks.last() else return []
  joined(blocks[..blocks.size - 1]) + last
}

// The line as one list, which is all that other modules' claims need to know of it.
pub spec fn calls_in(lineup: Lineup) -> [RandomCall] { joined(lineup.blocks) }

proof fn join_splits(blocks: [List<RandomCall>], at: Int) {
  require 0 <= at <= blocks.size
  claim joined(blocks) == joined(blocks[..at]) + joined(blocks[at..])

  if at < blocks.size { join_splits(blocks[..blocks.size - 1], at) }
}

pub fn Lineup.new() -> Lineup { Lineup {} }

pub fn Lineup.push(edit self, call: RandomCall) {
  claim calls_in(self) == calls_in(old self) + [call]

  if edit @blocks.last() is some(block) and block.size < max_block_size {
    block.push(call)
  } else {
    @blocks.push([call])
  }

  @size += 1
}

pub fn Lineup.remove(edit self, position: Size) -> RandomCall {
  require position < @size
  claim result == calls_in(old self)[position]
  claim calls_in(self) == calls_in(old self)[..position] + calls_in(old self)[position + 1..]

  var at = 0, offset: Int = position
  while offset >= @blocks[at].size {
    invariant 0 <= at <= @blocks.size and 0 <= offset == position - joined(@blocks[..at]).size

    offset -= @blocks[at].size
    at += 1
  }

  proof join_splits(@blocks, at + 1)
  call = @blocks[at].remove(offset)
  proof join_splits(@blocks, at + 1)
  if @blocks[at].is_empty() { @blocks.remove(at) }
  proof join_splits(@blocks, at)
  @size -= 1
  call
}

pub fn Lineup.list(self) -> List<RandomCall> {
  claim result == calls_in(self)

  var calls = List<RandomCall>()
  for block in @blocks { calls.extend(block) }

  calls
}
