// A Session runs the view with no terminal.

// Returns the text on the screen after these keys are typed.
fn screen_after(keys: Str) -> Text {
  var app = App.new(), session = ui.Session.new((80, 24))
  session.send_keys(keys, uses_alt: false)
  frame = session.render((edit provider) => with ui.View = edit provider { show(edit app) })
  frame.text()
}

test "the arrows and h, j, k and l do the same" {
  (arrow, letter) = each(("\x1b[A", "k"), ("\x1b[B", "j"), ("\x1b[C", "l"), ("\x1b[D", "h"))
  expect screen_after(arrow) == screen_after(letter)
  expect screen_after(arrow) != screen_after("")
}

test "the screen says why a step was refused" {
  expect screen_after("kkkh").contains("There's a tree in the way")
}

test "a spectator is drawn with the way that she's heading" {
  expect screen_after("").contains("(A)↑")
  expect screen_after("  ").contains("(A)→")
}

test "a prop's key and then a direction mimes it, unless Esc comes between" {
  expect screen_after("p").contains("Which way?")
  expect screen_after("l        pl").contains("▄▄▄▄▄▄▄▄▄▄▄▄")
  expect screen_after("p\x1bl") == screen_after("l")
}

test "stepping into the pond takes Enter, and u takes it back" {
  expect screen_after("lll").contains("You would fall!")
  expect screen_after("lll\r").contains("Splash!")
  expect screen_after("lll\ru") == screen_after("l")
}

test "the screen warns before the plank fades" {
  expect not screen_after("l        pll ").contains("WARNING")
  expect screen_after("l        pll  ").contains("WARNING")
}
