// Why a range can be split into buckets.

part of buckets

// Each bucket's first block takes up only a small part of a range.
proof fn blocks_have_room(items: Size, buckets: Int, size: blocks.BlockSize) {
  require 2 <= buckets <= max_buckets, buckets * splitters.items_per_bucket <= items
  require size == blocks.size_for(items)
  claim buckets * size <= items - buckets
  claim (items - (buckets - 1)) / size < blocks.max_blocks
}
