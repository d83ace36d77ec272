// The new measure of how alike two sentences are.

pub type Percent = Int where 0 <= it <= 100

// The share of the longer sentence that needs no edit. It's rounded down, so that even one edit in
// a very long sentence keeps it below 100.
pub fn score(a: [Text], b: [Text]) -> Percent {
  require not a.is_empty()

  longest = max(a.size, b.size)
  100 * (longest - edit_distance(a, b)) / longest
}

// The most that two sentences can score if no more than `shared` of their words can be kept.
pub fn ceiling(shared: Size, longest: Size) -> Int { 100 * shared / longest }

// The fewest words to insert, delete or replace to turn a into b.
fn edit_distance(a: [Text], b: [Text]) -> Int {
  // row[j] is the distance from the part of a that's done to b[..j].
  var row = List.filled_by(b.size + 1, j => Int(j))
  for i, word in a {
    var diagonal = row[0]
    row[0] = i + 1
    for j, other in b {
      replaced = diagonal + if word == other { 0 } else { 1 }
      diagonal = row[j + 1]
      row[j + 1] = min(replaced, min(row[j], diagonal) + 1)
    }
  }

  row[b.size]
}
