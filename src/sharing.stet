// Decides how many servings each slab gives.
import ./slabs { Volume }

fn serving_size(volumes: [Volume], counts: [Int], slab: Int) -> F64 {
  F64(volumes[slab]) / F64(counts[slab])
}

// Returns the largest serving's volume divided by the smallest's.
pub fn ratio(volumes: [Volume], counts: [Int]) -> F64 {
  var smallest = F64.infinity(), largest = 0.0
  for slab in 0..counts.size {
    smallest = min(smallest, serving_size(volumes, counts, slab))
    largest = max(largest, serving_size(volumes, counts, slab))
  }

  largest / smallest
}

// Of the slabs that are under their limits, returns the one with the largest servings.
fn roomiest(volumes: [Volume], counts: [Int], limits: [Int]) -> Size? {
  require counts.size == limits.size
  claim if result is some(slab) { slab < counts.size and counts[slab] < limits[slab] }
  claim if result is none {
    every slab in 0..counts.size { counts[slab] >= limits[slab] }
  }

  var best: Size? = none
  for slab in 0..counts.size {
    if counts[slab] >= limits[slab] { continue }
    if best is some(rival)
        and serving_size(volumes, counts, rival) >= serving_size(volumes, counts, slab) {
      continue
    }

    best = slab
  }

  best
}

pub spec fn is_sharing(counts: [Int], limits: [Int], guests: Int) -> Bool {
  counts.size == limits.size
    and counts.sum() == guests
    and every slab in 0..counts.size { 1 <= counts[slab] <= limits[slab] }
}

// Deals the guests out one at a time, which makes the largest serving as small as it can be.
fn deal(volumes: [Volume], limits: [Int], guests: Int) -> List<Int>? {
  claim if result is some(counts) { is_sharing(counts, limits, guests) }
  claim (result is none)
    == (guests < limits.size or guests > limits.sum() or limits.any(limit => limit < 1))

  if guests < limits.size or limits.any(limit => limit < 1) { return none }
  var counts = List.filled(limits.size, 1)
  for dealt in limits.size..guests {
    invariant is_sharing(counts, limits, dealt)

    slab = try roomiest(volumes, counts, limits)
    counts[slab] += 1
  }

  counts
}

// Returns the number of servings for each slab that makes them most alike in volume. Each slab
// gives at least one, and no more than its limit.
pub fn share(volumes: [Volume], limits: [Int], guests: Int) -> List<Int>? {
  require volumes.size == limits.size, not volumes.is_empty()

  // Every guest gets a serving, none is left over, and every slab is served.
  claim if result is some(counts) { is_sharing(counts, limits, guests) }

  // It gives up only if the limits leave no way to do that.
  claim (result is none)
    == (guests < limits.size or guests > limits.sum() or limits.any(limit => limit < 1))

  // The largest serving can't shrink, so a better sharing has to enlarge the smallest. Keep taking
  // a guest from that slab for good, and remember the best that turns up.
  var counts = try deal(volumes, limits, guests)
  var best = counts, lowered = limits.map(limit => min(limit, guests))
  loop {
    invariant is_sharing(counts, limits, guests) and is_sharing(best, limits, guests)
    invariant every slab in 0..limits.size { lowered[slab] <= limits[slab] }

    sizes = List.filled_by(counts.size, slab => serving_size(volumes, counts, slab))
    meanest = sizes.find_min_by(size => size) else panic("there's a slab")
    if counts[meanest] == 1 { return best }
    counts[meanest] -= 1
    lowered[meanest] = counts[meanest]

    slab = roomiest(volumes, counts, lowered) else return best
    counts[slab] += 1
    if ratio(volumes, counts) < ratio(volumes, best) { best = counts }
  }
}
