type Member = Int where 0 <= it < 4
type Step = join_or_leave(Member) | spend_one | end_turn | clear

test "a round behaves like a line whose first member goes to the back" (steps: List<Step>) {
  var round = Round.new(4), line = List<Int>(), deficits = [0; 4]
  for step in steps {
    match step {
      :join_or_leave(member) => if line.find(member) is some(at) {
        round.leave(member)
        _ = line.remove(at)
        deficits[member] = 0
      } else {
        round.join(member, 3)
        line.push(member)
        deficits[member] = 3
      }
      :spend_one => if line.first() is some(first) and deficits[first] > 0 {
        round.spend(1)
        deficits[first] -= 1
      }
      :end_turn => if not line.is_empty() {
        round.end_turn(10)
        first = line.remove(0)
        line.push(first)
        deficits[first] += 10
      }
      :clear => {
        round.clear()
        line.clear()
        deficits.fill(0)
      }
    }

    expect round.size == line.size and round.order() == line
    if line.first() is some(first) { expect round.current == first }
    for member, deficit in deficits {
      expect round.deficit(member) == deficit and round.has(member) == line.has(member)
    }
  }
}

type Quantum = Int where 1 <= it <= 300

test "skipping laps ends where one turn at a time does" (quantum: Quantum, sizes: [u8; 4]) {
  var round = Round.new(4)
  for member in [2, 0, 3] { round.join(member, quantum) }
  var slow = copy round
  while slow.deficit(slow.current) < sizes[slow.current] { slow.end_turn(quantum) }

  round.end_spent_turns(
    quantum,
    proof_only(255),
    proof_only(sizes.map(n => Int(n))),
    member => sizes[member],
  )
  expect round.order() == slow.order()
  for member in 0..4 { expect round.deficit(member) == slow.deficit(member) }
}

test "a lone member's turn is renewed only if it can't send, and by one quantum" {
  var round = Round.new(4)
  round.join(2, 70)
  (size, deficit) = each((1, 70), (70, 70), (71, 170), (500, 170))
  round.renew_lone_turn(size, 100)
  expect round.order() == [2] and round.deficit(2) == deficit
}

test "a new quantum is exchanged for each waiting member's grant, and caps the current deficit" {
  var round = Round.new(4)
  for (member, deficit) in [(2, 70), (0, 100), (3, 115)] { round.join(member, deficit) }

  (quantum, deficits) = each(
    (300, [300, 0, 70, 315]),
    (100, [100, 0, 70, 115]),
    (50, [50, 0, 70, 65]),
    (49, [49, 0, 69, 64]),
    (1, [1, 0, 21, 16]),
  )

  round.change_quantum(100, quantum, 20)
  expect round.order() == [2, 0, 3]
  for member, deficit in deficits { expect round.deficit(member) == deficit }
}
