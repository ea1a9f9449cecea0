// The banner before a prop fades, and the moves that are held back because he would fall.
import ./audience { Person, Spectator }
import ./helpers { game_with, keys_for }
import ./walkthroughs { solutions }
import ./window { in_act, in_own_act }

test "the screen warns before the plank fades" {
  expect not in_act(1).after_keys("l        pll ").text.contains("WARNING")
  expect in_act(1).after_keys("l        pll  ").text.contains("WARNING")
}

test "the banner names the prop and who holds it up, whatever else is being said" {
  screen = in_act(1).after_script(">........p>>.." + each("", ".", "w")).text
  expect screen.contains("WARNING: plank 1, held up by Ada, will fade next turn!")
}

test "the hint is hidden while the banner is up, and only then" {
  expect in_act(1).after_script(">........p>>.").text.contains("Stand at the pond's edge")
  expect not in_act(1).after_script(">........p>>..").text.contains("Stand at the pond's edge")
  expect in_act(1).after_script(">........p>>..<").text.contains("No believer can see plank 1 now.")
  expect in_act(1).after_script(">........p>>..<.").text.contains("Stand at the pond's edge")
}

test "the longest banner fits on the screen" {
  leaving = Person.all.map(person => Spectator(person, [(person.sight - 1, 1), (12, 1)]))
  expect in_own_act(game_with(["@"], leaving))
    .after_script("s>>").text
    .contains("WARNING: stairs 1, held up by Ada, Ben and Cleo, will fade next turn!")
}

test "the banner is up just before a follower's return drops him, and names the cause" {
  river = ".....~~~"
  start = game_with(
    [river, river, "....@~~~", river, river, river, river, ".....~~~..........h"],
    [Spectator(:ben, [(2, 2), (0, 2)])],
  )
  for waits in 0..6 {
    expect not in_own_act(start).after_script("p>f>" + ".".repeat(waits)).text.contains("WARNING")
  }

  banner = "WARNING: plank 1, held up by Ben, will fade next turn!"
  expect in_own_act(start).after_script("p>f>......").text.contains(banner)
  held = in_own_act(start).after_script("p>f>.......").text
  expect held.contains(banner) and held.contains("You would fall!")
  expect in_own_act(start).after_script("p>f>.......\r").text.contains("Splash!")

  // He can save himself by beckoning again.
  expect not in_own_act(start).after_script("p>f>......f").text.contains("fall")
}

test "stepping into the pond takes Enter, and u takes it back" {
  expect in_act(1).after_keys("lll").text.contains("You would fall!")
  expect in_act(1).after_keys("lll\r").text.contains("Splash!")
  expect in_act(1).after_keys("lll\ru").text == in_act(1).after_keys("l").text
}

test "a beckon that would end in a fall is held back" {
  // Cleo's first step towards the mime would put the tree between them.
  start = game_with(["..#", "...@~"], [Spectator(:cleo, [(0, 0)])])
  expect not in_own_act(start).after_script("p>>").text.contains("WARNING")
  expect in_own_act(start).after_script("p>>f").text.contains("You would fall!")
  expect in_own_act(start).after_script("p>>f\r").text.contains("Splash!")
}

test "no keys make the mime fall, apart from Enter after a warning" (
  act: u8,
  known: u8,
  choices: List<u8>,
) {
  index = Int(act) % solutions.size
  var window = in_act(index + 1)
  window.send_keys(keys_for(solutions[index].first_bytes(Int(known) % 32)))
  var screen = window.render()
  for choice in choices.first_items(60) {
    events = window.session.active_events()
    event = events[choice % events.size]
    was_playing = screen.game.outcome is :playing
    was_warned = screen.text.contains("You would fall!") and not window.session.has_quit()
    window.session.send_event(event)
    screen = window.render()
    has_just_fallen = was_playing and screen.game.outcome is :fell
    expect has_just_fallen == (was_warned and event is :key(:enter, _))
  }
}
