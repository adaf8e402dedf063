// Joins two columns on equal values.

part of unlike

type Pair = (Size, Size)

// Returns each pair of positions (i, j) at which left[i] equals right[j], in ascending order.
pub fn join(left: [Number], right: [Number]) -> List<(Size, Size)> { joined(left, right, Sizes {}) }

fn joined(left: [Number], right: [Number], sizes: Sizes) -> List<Pair> {
  if left.is_empty() or right.is_empty() { return [] }
  if left.size + right.size <= sizes.bucket { return short_join(left, right) }
  if rises_in(left, sizes) is some(on_left) and rises_in(right, sizes) is some(on_right) {
    return merge_join(
      Ascending { numbers: left, rises: on_left },
      Ascending { numbers: right, rises: on_right },
      sizes,
    )
  }

  links = links_by_bucket(left, right, sizes)
  bounds =
    List.filled_by(left.size.ceil_div(sizes.block) + 1, k => links.sum(found => found.bounds[k]))
  var pairs = List<Pair>.filled(bounds[bounds.size - 1], (0, 0))
  parallel.parts(edit pairs, bounds, (k, edit part) => write_links(links, k, sizes, edit part))
  pairs
}

fn short_join(left: [Number], right: [Number]) -> List<Pair> {
  matches = matches_of(left, right)
  var pairs = List<Pair>()
  for i, run in matches.runs[right.size..] {
    for j in matches.order[run.start..run.end] { pairs.push((i, Size(j))) }
  }

  pairs
}

// The numbers on the right are indexed first, and then those on the left. For each of the latter,
// `runs` says where in `order` to find the ones on the right that equal it.
data Matches { order: List<u64>, runs: List<Run> }

fn matches_of(take left: List<Number>, take right: List<Number>) -> Matches {
  right_size = u64(right.size)
  right.append(left)
  Ranking { order, is_first } = ranking_of(right)
  var runs = List.filled(order.size, Run {}), start: Size = 0, end: Size = 0
  for k, i in order {
    run_start = k * Int(is_first[k])
    start = max(start, run_start)
    end = max(end, run_start) + Int(i < right_size)
    runs[Int(i)] = Run { start, end }
  }

  Matches { order, runs }
}

fn links_by_bucket(left: [Number], right: [Number], sizes: Sizes) -> List<ByBlock<Link>> {
  among = splitters_for(left, right, sizes)
  (on_left, on_right) = (Deal(left, among, sizes), Deal(right, among, sizes))
  parallel.filled_by(among.bucket_count(), bucket => links_in(bucket, on_left, on_right))
}

// Few runs are longer than this. So many items are written whatever a run's size, to save a branch,
// and the spare ones are then overwritten.
const usual_run = 4

fn links_in(bucket: Size, left: Deal, right: Deal) -> ByBlock<Link> {
  (on_left, on_right) = (left.positions_in(bucket), right.positions_in(bucket))
  matches = matches_of(left.numbers_at(on_left), right.numbers_at(on_right))
  runs = matches.runs[on_right.size..]
  positions = on_right + on_left
  var targets = matches.order.map(i => Link.to(positions[Int(i)]))
  targets.grow_by(usual_run, Link.to(0))

  var links = List.filled(runs.sum(run => run.end - run.start) + usual_run, Link.to(0))
  var bounds: List<Int> = [0], count = 0, i = 0
  for block in left.blocks {
    for place in block.places_in(bucket) {
      Run { start, end } = runs[i]
      for k in 0..usual_run { links[count + k] = targets[start + k].from(place) }
      for k in usual_run..end - start { links[count + k] = targets[start + k].from(place) }
      count += end - start
      i += 1
    }

    bounds.push(count)
  }

  ByBlock { items: links, bounds }
}

// Sorts the links of the left's block k by their places, by counting them.
fn write_links(links: [ByBlock<Link>], k: Size, sizes: Sizes, edit pairs: [Pair]) {
  var next = List.filled(sizes.block + 1, 0)
  for found in links {
    for link in found.of_block(k) { next[link.place() + 1] += 1 }
  }

  for place in 1..next.size { next[place] += next[place - 1] }
  for found in links {
    for link in found.of_block(k) {
      place = link.place()
      pairs[next[place]] = (k * sizes.block + place, link.position())
      next[place] += 1
    }
  }
}
