import ./helpers { park_with }

// Marks the squares that a spectator sees with o.
fn view_from(spectator: Spectator, corner: [Str]) -> List<Text> {
  lawn = park_with(corner)
  List.filled_by(corner.size, y => {
    List
      .filled_by(corner[y].size, x => if spectator.sees(lawn, Square { x, y }) { "o" } else { "-" })
      .join("")
  })
}

test "sight is round, and ends" {
  expect view_from(Spectator(:ben, [(0, 0)]), ["@....", ".....", ".....", ".....", "....."])
    == ["oooo-", "oooo-", "ooo--", "oo---", "-----"]
}

test "a tree hides what's behind it, and water doesn't" {
  expect view_from(Spectator(:cleo, [(0, 1)]), ["@.....", "..#...", "~~~~~~", "~~~~~~"])
    == ["ooooo-", "ooo---", "ooooo-", "oooooo"]
}

test "of two people with the same sight, each sees the other or neither does" (
  a: Square,
  b: Square,
) {
  lawn = park_with(["@.#...#....#", "....#....#", ".#.....#.....#", "...##.....#", "#.....#..#"])
  expect Spectator(:cleo, [(a.x, a.y)]).sees(lawn, b)
    == Spectator(:cleo, [(b.x, b.y)]).sees(lawn, a)
}
