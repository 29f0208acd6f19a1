import system { FakeDisk }

with Fs, Disk, FileInfo, FileControl = FakeDisk.new()

// Returns the item and the weight that the demo takes `line` for, or why it refuses it.
fn reading_of(line: Str) -> Text {
  // The first line gives the file a weight of 1, and an item that's below the line's.
  Fs.files["rows.txt"] = concat(["{Int.min_value()}\n{line}\n"])
  var finder = Finder<Int>.new([:largest(1)], 32)
  _ = feed_file(edit finder, "rows.txt") catch e { return "{e}" }
  :done([item]) = finder.end_pass() else panic("two items take one pass")
  as_row(item, (finder.total_weight else panic("the pass was accepted")) - 1)
}

fn as_row(item: Int, weight: Int) -> Text {
  if weight == 0 { "nothing" } else { "{item} weighing {weight}" }
}

test "a number with spaces between thousands is only misread if it looks like any weighted line" (
  high: i32,
  low: u16,
  groups: u8,
) {
  // Up to 999,999, it has one space. Beyond that it has more.
  (first, last) = (Int(high) % 1000, Int(low) % 1000)
  middle = " 000".repeat(Int(groups) % 3)
  line = "{first}{middle} {last.zero_pad(3)}"
  expect reading_of(line)
    == if not middle.is_empty() {
      "line 2 isn't a whole number"
    } else if last < 100 {
      "line 2 is refused: numbers can't have spaces between thousands"
    } else {
      as_row(first, last)
    }
}

test "an item and a weight are only refused for one space and three digits that begin with 0" {
  item = each("7", "-7", "+7", "007", "1234")
  (before, after) = each(("", ""), (" ", " \r"))
  for between in [" ", "  ", "\t", " \t", "\t "] {
    for sign in ["", "+"] {
      for weight in [0, 5, 50, 99, 100, 500, 5000] {
        for width in 1..=5 {
          line = "{before}{item}{between}{sign}{weight.zero_pad(width)}{after}"
          is_refused = between == " " and sign == "" and width == 3 and weight < 100
          expect reading_of(line)
            == if is_refused {
              "line 2 is refused: numbers can't have spaces between thousands"
            } else {
              as_row(item.to_int() else panic("it's a number"), weight)
            }
        }
      }
    }
  }
}

expect reading_of(each("ten 050", "1 0x0", "1 05.")) == "line 2 isn't a whole number"
