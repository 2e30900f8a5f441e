type Bucket = Int where 0 <= it < 4
type Step = join_or_leave(Bucket) | spend_one | end_turn | clear

test "a round behaves like a line whose first bucket goes to the back" (steps: List<Step>) {
  var round = Round.new(4), line = List<Int>(), deficits = [0; 4]
  for step in steps {
    match step {
      :join_or_leave(bucket) => if line.find(bucket) is some(at) {
        round.leave(bucket)
        _ = line.remove(at)
        deficits[bucket] = 0
      } else {
        round.join(bucket, 3)
        line.push(bucket)
        deficits[bucket] = 3
      }
      :spend_one => if line.first() is some(first) and deficits[first] > 0 {
        round.spend(1)
        deficits[first] -= 1
      }
      :end_turn => if not line.is_empty() {
        round.end_turn(10)
        first = line.remove(0)
        line.push(first)
        deficits[first] += 10
      }
      :clear => {
        round.clear()
        line.clear()
        deficits.fill(0)
      }
    }

    expect round.size == line.size and round.order() == line
    if line.first() is some(first) { expect round.current == first }
    for bucket, deficit in deficits {
      expect round.deficit(bucket) == deficit and round.has(bucket) == line.has(bucket)
    }
  }
}
