// The proofs hold for any park, so these check that a map gives the park that it shows.
import sim
import tasks
import ./helpers { park_with }

test "a map's symbols give each square's ground, the start and the hat" {
  (hat, under_hat) = each(("h", Ground.grass), ("H", Ground.terrace))
  lawn = park_with([".~#", "^.@", ".{hat}"])
  expect List.filled_by(9, at => lawn.ground_at(Square { x: at % 3, y: at / 3 }))
    == [:grass, :water, :tree, :terrace, :grass, :grass, :grass, under_hat, :grass]
  expect lawn.start == Square { x: 2, y: 1 } and lawn.hat == Square { x: 1, y: 2 }
}

test "a faulty map stops the program" {
  good = "@h".pad_end(columns, '.') + ("\n" + ".".repeat(columns)).repeat(rows - 1)
  expect Park(good).hat == Square { x: 1, y: 0 }

  faulty = each(
    good + ".",
    good + "\n" + ".".repeat(columns),
    good.replace("h.", "h?"),
    good.replace("@", "."),
    good.replace("h", "."),
  )
  sim.allow_panics(1)
  expect tasks.isolated(() => Park(faulty)) fails tasks.StopReport { .. }
}
