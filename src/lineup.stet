// The random calls that are up, oldest first. There can be 100,000, and the draw takes them from
// anywhere in the line. So they're kept in blocks, and a removal only moves the rest of its block.
import ./scenario { RandomCall }

const max_block_size = 2048

pub type Lineup { pub readonly size: Size = 0, blocks: List<List<RandomCall>> = [] }

pub fn Lineup.new() -> Lineup { Lineup {} }

pub fn Lineup.push(edit self, call: RandomCall) {
  if edit @blocks.last() is some(block) and block.size < max_block_size {
    block.push(call)
  } else {
    @blocks.push([call])
  }

  @size += 1
}

pub fn Lineup.remove(edit self, position: Size) -> RandomCall {
  require position < @size

  var at = 0, offset: Int = position
  while offset >= @blocks[at].size {
    offset -= @blocks[at].size
    at += 1
  }

  call = @blocks[at].remove(offset)
  if @blocks[at].is_empty() { @blocks.remove(at) }
  @size -= 1
  call
}

pub fn Lineup.list(self) -> List<RandomCall> { @blocks.join([]) }
