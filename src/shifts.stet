// Recognizes a list whose addresses have slipped against its clients, as when one column of a
// spreadsheet loses a row.
import ./names { Name }

// `owner` is set if the row's address belongs to another client.
pub data Row { client: Name, owner: Name? }

// The row at `index` has the address of the client that's `distance` rows further down.
pub data Shift { index: Int, distance: Int }

// One wrong address is a slip. It takes two at the same distance to make a shift. Only one owner of
// an address is tried, and only that client's nearest row, so a shift can be missed.
pub fn find(rows: [Row]) -> List<Shift> {
  var indexes_by_client = Map<Name, List<Int>>()
  for index, row in rows { indexes_by_client.get_or_insert(row.client, []).push(index) }

  var slips = List<Shift>(), counts = Map<Int, Int>()
  for index, row in rows {
    owners_rows = indexes_by_client.get(row.owner else continue) else continue
    distance = nearest(owners_rows, index) - index
    slips.push(Shift { index, distance })
    counts.increment(distance)
  }

  slips.filter(slip => counts[slip.distance] >= 2)
}

fn nearest(sorted: [Int], target: Int) -> Int {
  split = sorted.partition_point(index => index < target)
  neighbors = sorted[..split].last_items(1) + sorted[split..].first_items(1)
  neighbors.min_by(index => (index - target).abs()) else panic("a client has at least one row")
}
