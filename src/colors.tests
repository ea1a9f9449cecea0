// The screen has to be readable on a light terminal as well as on a dark one.
import extra/tui { Style }
import ./window { in_act }

// Returns the one style that all of this text is drawn in, spaces included.
fn style_of(text: Str, frame: tui.Frame) -> Style {
  runs = frame.runs().flat_map(row => row.filter(run => run.text.contains(text)))
  [run] = runs else panic("it isn't drawn just once, in one style")
  run.style
}

test "each spectator's line is in her color, on the dark of unlit grass" {
  (name, color) = each(("Ada ", u8(226)), ("Ben ", u8(215)), ("Cleo ", u8(159)))
  screen = in_act(7).render()
  expect style_of(screen.line_of(name), screen.frame)
    == Style { color: :numbered(color), background: :numbered(233) }
}

test "the stars are yellow, on the dark of unlit grass" {
  frame = in_act(1).after_script(">.......p>>>>>>").frame
  expect style_of("★" + "·".repeat(11), frame)
    == Style { color: :yellow, background: :numbered(233) }
}

test "the hint and the keys are in the terminal's own colors, and the banner in red" {
  frame = in_act(7).render().frame
  expect style_of("Cleo has the best seat", frame) == Style {}
  expect style_of("arrows walk  space wait", frame) == Style { dim: true }
  expect style_of("WARNING", in_act(1).after_script(">........p>>..").frame)
    == Style { color: :red, bold: true, reverse: true }
}
