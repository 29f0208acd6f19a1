import random
import ./marks { Mark }

// A converging stream closes in on its median from both sides, which is hard on a summary.
pub type Order = shuffled | rising | falling | converging | diverging

// Returns each number in 0..count once, so that the item of each rank is its own position.
pub fn arranged(order: Order, count: Size) -> List<Int> {
  converging = List.filled_by(count, i => if i % 2 == 0 { i / 2 } else { count - 1 - i / 2 })
  match order {
    :rising => List.filled_by(count, i => i)
    :falling => List.filled_by(count, i => count - 1 - i)
    :converging => converging
    :diverging => converging.reversed()
    :shuffled => {
      var items = copy converging, rng = random.new(1)
      rng.shuffle(edit items)
      items
    }
  }
}

// Expects the marks to ascend, and each to say only what a count of the items confirms.
pub fn expect_true_marks(marks: [Mark<Int>], items: [Int]) {
  for i, mark in marks {
    expect i == 0 or marks[i - 1].item < mark.item
    expect mark.earliest <= items.count(item => item < mark.item) <= mark.latest
    expect mark.earliest <= items.count(item => item <= mark.item) - mark.copies <= mark.latest
  }
}
