type Liters = Int where 1 <= it <= 60
type Limit = Int where 0 <= it <= 12
type Party = Int where 1 <= it <= 25
type Cakes = List<(Liters, Limit)> where 1 <= it.size <= 4

// Lists every way to take from one serving up to its limit from each slab.
fn every_sharing(limits: [Int]) -> List<List<Int>> {
  last = limits.last() else return [[]]
  every_sharing(limits[..limits.size - 1])
    .flat_map(start => { List.filled_by(last, count => start + [count + 1]) })
}

fn worst_pair(volumes: [Volume], counts: [Int]) -> F64 {
  var worst = 1.0
  for a in 0..counts.size {
    for b in 0..counts.size {
      worst = max(worst, F64(volumes[a] * counts[b]) / F64(volumes[b] * counts[a]))
    }
  }

  worst
}

test "no other sharing makes the servings more alike" (cakes: Cakes, guests: Party) {
  volumes: List<Volume> = cakes.map(cake => cake.0)
  limits: List<Int> = cakes.map(cake => cake.1)
  rivals = every_sharing(limits).filter(counts => counts.sum() == guests)
  counts = share(volumes, limits, guests) else {
    expect rivals.is_empty()
    return
  }

  expect rivals.has(counts)
  expect rivals.all(rival => worst_pair(volumes, counts) <= worst_pair(volumes, rival))
}

test "servings follow volume, as far as the limits allow" {
  expect share([100, 200, 300], [99, 99, 99], 60) == [10, 20, 30]
  expect share([100, 200, 300], [99, 99, 27], 60) == [11, 22, 27]
  expect share([100, 100], [9, 9], 3) == [2, 1]
  expect share([100, 100], [9, 9], 1) == none
}

// Dealing alone gives [2, 9], whose servings are 6 and 10.
expect share([12, 90], [99, 99], 11) == [1, 10]
