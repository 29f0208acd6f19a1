// Checks which passes are accepted when the items come with fingerprints.
import random
import ./helpers { arranged }
import ./reread { Finder, Fingerprint }

data Row { item: Int, fingerprint: Fingerprint? }

// What happens to the rows in one pass. Each u8 chooses a row.
type Reading =
  | faithful
  | misread(u8, Fingerprint?)
  | bit_flipped(u8, u8)
  | moved_between(u8, u8, i8)
  | overwritten(u8, u8)
  | cut_short(u8)
  | restarted(u8)

// Whether the passes have each fingerprint equally often.
fn have_same_fingerprints(rows: [Row], others: [Row]) -> Bool {
  rows.filter_map(row => row.fingerprint).sorted()
    == others.filter_map(row => row.fingerprint).sorted()
}

// The items stay the same, so that only the fingerprints can give a change away.
fn as_read(take rows: List<Row>, reading: Reading) -> List<Row> {
  match reading {
    :faithful => {}
    :misread(at, other) => rows[at].fingerprint = other
    :bit_flipped(at, bit) => {
      rows[at].fingerprint = rows[at].fingerprint.map(one => one ^ (i128(1) <<% (Int(bit) % 128)))
    }
    :moved_between(from, to, amount) => {
      rows[from].fingerprint = rows[from].fingerprint.map(one => one - amount)
      rows[to].fingerprint = rows[to].fingerprint.map(one => one + amount)
    }
    :overwritten(at, source) => rows[at].fingerprint = rows[source].fingerprint
    :cut_short(size) | :restarted(size) => rows.truncate(size)
  }

  rows
}

test "a replay is accepted just when it has the first pass's fingerprints" (
  readings: List<Reading>,
  seed: u16,
) {
  // The fingerprints are small and repeat. For some seeds, a few items or all of them have none.
  without = [0, 0, 10, 256][seed % 4]
  rows = arranged(:shuffled, 256)
    .map(item => Row { item, fingerprint: if item < without { none } else { i128(item / 2 - 60) } })

  // `plain` only gets the good passes, and no fingerprints.
  var finder = Finder<Int>.new([:low_median], 32), plain = copy finder, rng = random.new(seed)
  for reading in [Reading.faithful] + readings + [Reading.faithful] {
    var pass = as_read(rows, reading)
    rng.shuffle(edit pass)
    for row in pass { finder.add(row.item, row.fingerprint) }
    if reading is :restarted(_) {
      finder.restart_pass()
    } else if pass.size != rows.size {
      expect finder.end_pass() fails :wrong_count(_)
    } else if not have_same_fingerprints(pass, rows) {
      expect finder.end_pass() fails :items_changed
    } else {
      for row in pass { plain.add(row.item) }
      expect finder.held() == plain.held()
      expect finder.end_pass() == plain.end_pass()
    }

    expect finder.progress == plain.progress
    expect finder.passes == plain.passes and finder.count == 256
  }
}
