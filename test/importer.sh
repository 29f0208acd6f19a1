#!/bin/sh
# Adds the package to another program, releases that program and runs it. A release checks the
# package's generic code again for the program's own types, so it can fail where this project's
# own proofs and tests pass.
set -e
package=$(pwd)
scratch=$(mktemp -d)
trap 'rm -rf "$scratch"' EXIT

cd "$scratch"
stet new auditor tool empty > /dev/null
cd auditor
stet add "$package" me/reread

cat > src/main.stet <<'END'
import me/reread { Finder }

data Invoice { cents: Int, payee: Text }
Invoice is Ordered

fn median<T: Ordered + Owned + Copy>(items: [T]) -> T {
  var finder = Finder<T>.new([:low_median], memory_limit: 32)
  loop {
    for item in items { finder.add(item) }
    if finder.end_pass() is :done(answers) { return answers[0] }
  }
}

fn main() {
  // This has each number from 0 to 999 three times.
  numbers = List.filled_by(3000, i => i * 7919 % 1000)
  Console.print("{median(numbers)}")
  Console.print(median(numbers.map(n => "row {n.zero_pad(3)}")))
  Console.print("{median(numbers.map(n => F64(n) / 4.0))}")
  Console.print("{median(numbers.map(n => (n / 100, F64(n % 100) / 2.0)))}")
  Console.print("{median(numbers.map(n => Invoice { cents: n / 10, payee: "no. {n % 10}" }))}")
}
END

cat > expected.txt <<'END'
499
row 499
124.75
(4, 49.5)
Invoice { cents: 49, payee: "no. 9" }
END

stet release
out/main > found.txt
diff expected.txt found.txt
