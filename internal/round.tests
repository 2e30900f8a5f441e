type Bucket = Int where 0 <= it < 4
type Step = join_or_leave(Bucket) | spend_one | end_turn | clear

test "a round behaves like a line whose first bucket goes to the back" (steps: List<Step>) {
  var round = Round.new(4), line = List<Int>(), deficits = [0; 4]
  for step in steps {
    match step {
      :join_or_leave(bucket) => if line.find(bucket) is some(at) {
        round.leave(bucket)
        _ = line.remove(at)
        deficits[bucket] = 0
      } else {
        round.join(bucket, 3)
        line.push(bucket)
        deficits[bucket] = 3
      }
      :spend_one => if line.first() is some(first) and deficits[first] > 0 {
        round.spend(1)
        deficits[first] -= 1
      }
      :end_turn => if not line.is_empty() {
        round.end_turn(10)
        first = line.remove(0)
        line.push(first)
        deficits[first] += 10
      }
      :clear => {
        round.clear()
        line.clear()
        deficits.fill(0)
      }
    }

    expect round.size == line.size and round.order() == line
    if line.first() is some(first) { expect round.current == first }
    for bucket, deficit in deficits {
      expect round.deficit(bucket) == deficit and round.has(bucket) == line.has(bucket)
    }
  }
}

type Quantum = Int where 1 <= it <= 300

test "skipping laps ends where one turn at a time does" (quantum: Quantum, sizes: [u8; 4]) {
  var round = Round.new(4)
  for bucket in [2, 0, 3] { round.join(bucket, quantum) }
  var slow = copy round
  while slow.deficit(slow.current) < sizes[slow.current] { slow.end_turn(quantum) }

  round.end_spent_turns(
    quantum,
    proof_only(255),
    proof_only(sizes.map(n => Int(n))),
    bucket => sizes[bucket],
  )
  expect round.order() == slow.order()
  for bucket in 0..4 { expect round.deficit(bucket) == slow.deficit(bucket) }
}

test "a new quantum is exchanged for each waiting bucket's grant, and caps the current deficit" {
  var round = Round.new(4)
  for (bucket, deficit) in [(2, 70), (0, 100), (3, 115)] { round.join(bucket, deficit) }

  (quantum, deficits) = each(
    (300, [300, 0, 70, 315]),
    (100, [100, 0, 70, 115]),
    (50, [50, 0, 70, 65]),
    (49, [49, 0, 69, 64]),
    (1, [1, 0, 21, 16]),
  )

  round.change_quantum(100, quantum, 20)
  expect round.order() == [2, 0, 3]
  for bucket, deficit in deficits { expect round.deficit(bucket) == deficit }
}
