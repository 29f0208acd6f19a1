import ./marks { Mark }

// Expects the marks to ascend, and each to say only what a count of the items confirms.
pub fn expect_true_marks(marks: [Mark<Int>], items: [Int]) {
  for i, mark in marks {
    expect i == 0 or marks[i - 1].item < mark.item
    expect mark.earliest <= items.count(item => item < mark.item) <= mark.latest
    expect mark.earliest <= items.count(item => item <= mark.item) - mark.copies <= mark.latest
  }
}
