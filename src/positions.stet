// Lists where the set bits of a text's masks are.
import masks

// Only the first `count` items are positions. The rest is room to write in.
pub type Positions { items: List<Size> = [], pub readonly count: Size = 0 }

// Comes after every position, so that a search of the list needs no other end.
pub const past_all: Size = 1 << 56

pub fn Positions.new() -> Positions { Positions {} }
pub inline fn Positions.all(self) -> [Size] { @items[..@count] }

// The positions, and then leftovers up to a multiple of `step`.
pub fn Positions.padded(self, step: Size) -> [Size] { @items[..@count.round_up(step)] }

// Replaces the list with the set bits of each block's mask. The first `usual` of a block are stored
// whether or not they're there, since a loop that ended at the last one would often be
// mispredicted.
pub inline fn Positions.list<B: Any>(edit self, blocks: [B], usual: Size, mask_of: fn(B) -> u64) {
  require usual <= 64, blocks.size < 1 << 48

  var total: Size = 0
  for block in blocks { total += mask_of(block).count_ones() }
  @items.grow_to(total + 64, 0)

  edit items = @items[..]
  var count: Size = 0
  for number, block in blocks {
    edit room = items[count..count + 64]
    var rest = mask_of(block)
    count += rest.count_ones()
    for index in 0..usual {
      room[index] = 64 * number + masks.first_set_bit(rest)
      rest = masks.clear_first_set_bit(rest)
    }

    var index = usual
    while rest != 0 {
      room[index] = 64 * number + masks.first_set_bit(rest)
      (rest, index) = (masks.clear_first_set_bit(rest), index + 1)
    }
  }

  @count = total
}

// Keeps the positions that pass a test, with no branch on its answer.
pub inline fn Positions.retain(edit self, is_kept: fn(Size) -> Bool) {
  var kept: Size = 0
  for index in 0..@count {
    at = @items[index]
    @items[kept] = at
    kept += Int(is_kept(at))
  }

  @count = kept
}

pub fn Positions.finish(edit self) {
  @items[@count] = past_all
  @count += 1
}
