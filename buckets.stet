// Deals a long column into buckets by value, so that each can be sorted in one core's cache.
//
// A thread can only write to its own stretch of a list. So the column is cut into *blocks* by
// position, and each block lists its numbers' *places* in it, bucket by bucket.

part of unlike

// Tests use small sizes, so that a short column has many blocks and buckets.
data Sizes { block: Int where 1 <= it <= max_block = max_block, bucket: Int where it >= 1 = 4096 }

const max_block = 1 << place_bits

data Run { start: Size = 0, end: Size = 0 }

fn Sizes.block_span(self, k: Size, column_size: Size) -> Run {
  Run { start: k * @block, end: min((k + 1) * @block, column_size) }
}

const samples_per_bucket = 8

// How many numbers ahead a bucket starts to load the ones that it gathers.
const lookahead = 32

type Deal { column: [Number], block_size: Size, bucket_count: Size, blocks: List<Block> }

// Bucket b has the places from bounds[b] up to bounds[b + 1], which ascend.
data Block { places: List<u16>, bounds: List<u32> }

fn Block.places_in(self, bucket: Size) -> [u16] { @places[@bounds[bucket]..@bounds[bucket + 1]] }

// Chooses buckets that suit the two columns together.
fn splitters_for(left: [Number], right: [Number], sizes: Sizes) -> Splitters {
  total = left.size + right.size
  bucket_count = min(1 << (total / sizes.bucket).bit_width(), splitters.max_buckets)
  sample = List.filled_by(bucket_count * samples_per_bucket, i => {
    // Steps of the golden ratio don't fall in with a column that repeats.
    at = Int((u64(i) *% 0x9e37_79b9_7f4a_7c15).mul_high(u64(total)))
    if at < left.size { left[at].key().rank() } else { right[at - left.size].key().rank() }
  })

  Splitters(sample, bucket_count)
}

fn Deal.new(column: [Number], among: Splitters, sizes: Sizes) -> Deal {
  blocks = parallel.filled_by(
    column.size.ceil_div(sizes.block),
    k => deal_block(column.chunk_up_to(k, sizes.block), among),
  )
  Deal { column, block_size: sizes.block, bucket_count: among.bucket_count(), blocks }
}

fn deal_block(numbers: [Number], among: Splitters) -> Block {
  var buckets = List<u16>.filled(numbers.size.round_up(lanes), 0)
  for start in 0..numbers.size by lanes {
    // Each pass reads two cache lines.
    numbers.prefetch(start + 128)
    numbers.prefetch(start + 132)
    var ranks = [u64(0); lanes]
    for k in 0..lanes {
      ranks[k] = numbers[min(start + k, numbers.size - 1)].key().rank()
    }

    found = among.buckets_of(ranks)
    for k in 0..lanes { buckets[start + k] = u16(found[k]) }
  }

  buckets.truncate(numbers.size)
  var bounds = List<u32>.filled(among.bucket_count() + 1, 0)
  for bucket in buckets { bounds[bucket] += 1 }
  for b in 1..bounds.size { bounds[b] += bounds[b - 1] }

  // Each bound moves from its bucket's end to its start.
  var places = List<u16>.filled(numbers.size, 0)
  for place, bucket in reverse buckets {
    bounds[bucket] -= 1
    places[bounds[bucket]] = u16(place)
  }

  Block { places, bounds }
}

// Where each bucket starts in the sorted column, and then the column's size.
fn Deal.bounds(self) -> List<Int> {
  var bounds = List.filled(@bucket_count + 1, 0)
  for block in @blocks {
    for b, bound in block.bounds { bounds[b] += bound }
  }

  bounds
}

// The positions of a bucket's numbers in the column, in ascending order.
fn Deal.positions_in(self, bucket: Size) -> List<Size> {
  var count = 0
  for block in @blocks {
    (start, end) = (block.bounds[bucket], block.bounds[bucket + 1])
    block.places.prefetch(start)
    block.places.prefetch(end)
    count += end - start
  }

  var positions = List<Size>()
  positions.reserve(count)
  for k, block in @blocks {
    first = Size(k * @block_size)
    for place in block.places_in(bucket) { positions.push(first + place) }
  }

  positions
}

fn Deal.numbers_at(self, positions: [Size]) -> List<Number> {
  column = @column
  List.filled_by(positions.size, i => {
    column.prefetch(positions[min(i + lookahead, positions.size - 1)])
    column[positions[i]]
  })
}

// Has `answer` give an item for each number of a bucket, from their positions and the numbers
// themselves, and returns those items in the column's order.
inline fn Deal.map<T: Plain>(
  self,
  blank: T,
  answer: pure fn([Size], [Number]) -> List<T>,
) -> List<T> {
  answers = parallel.filled_by(@bucket_count, bucket => {
    positions = @positions_in(bucket)
    ByBlock { items: answer(positions, @numbers_at(positions)), bounds: @block_bounds_in(bucket) }
  })

  var items = List.filled(@column.size, blank)
  items.parallel_chunks(@block_size, (start, edit part) => {
    k = start / @block_size
    var dealt = List<T>()
    dealt.reserve(part.size)
    for found in answers { dealt.extend(found.of_block(k)) }
    for i, place in @blocks[k].places { part[place] = dealt[i] }
  })

  items
}

// What was found in one bucket. Block k's share is from bounds[k] up to bounds[k + 1].
data ByBlock<T> { items: List<T>, bounds: List<Int> }

fn ByBlock.of_block(self, k: Size) -> [T] { @items[@bounds[k]..@bounds[k + 1]] }

// Where each block's numbers start in a bucket, and then the bucket's size.
fn Deal.block_bounds_in(self, bucket: Size) -> List<Int> {
  bounds_of(@blocks.map(block => Int(block.bounds[bucket + 1] - block.bounds[bucket])))
}

// Where parts of these sizes start when they're laid end to end, and then where the last one ends.
fn bounds_of(sizes: [Int]) -> List<Int> {
  var bounds = List.filled(sizes.size + 1, 0), end = 0
  for i, size in sizes {
    end += size
    bounds[i + 1] = end
  }

  bounds
}
