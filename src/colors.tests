// The screen has to be readable on a light terminal as well as on a dark one.
import extra/tui { Style }
import ./window { in_act }

// The terminal may be light or dark, so text takes both of its colors from the terminal or both
// from the game. The banner is the exception, since red stands out from white and black alike.
pub fn check_colors(frame: tui.Frame) {
  for row in frame.runs() {
    for run in row {
      if run.text.is_blank() or (run.text.contains("WARNING") and run.style.color is :red) {
        continue
      }

      expect (run.style.color is :usual) == (run.style.background is :usual)
      expect run.style.color is :usual or run.style.color != run.style.background
    }
  }
}

// Returns the one style that all of this text is drawn in, spaces included.
fn style_of(text: Str, frame: tui.Frame) -> Style {
  runs = frame.runs().flat_map(row => row.filter(run => run.text.contains(text)))
  [run] = runs else panic("it isn't drawn just once, in one style")
  run.style
}

test "each spectator's line is in her color, on the dark of unlit grass" {
  (name, color) = each(("Ada ", u8(226)), ("Ben ", u8(215)), ("Cleo ", u8(159)))
  screen = in_act(7).render()
  expect style_of(screen.line_of(name), screen.frame)
    == Style { color: :numbered(color), background: :numbered(233) }
}

test "the stars are yellow, on the dark of unlit grass" {
  frame = in_act(1).after_script(">.......p>>>>>>").frame
  expect style_of("★" + "·".repeat(11), frame)
    == Style { color: :yellow, background: :numbered(233) }
}

test "the hint and the keys are in the terminal's own colors, and the banner in red" {
  frame = in_act(7).render().frame
  expect style_of("Cleo has the best seat", frame) == Style {}
  expect style_of("arrows walk  space wait", frame) == Style { dim: true }
  expect style_of("WARNING", in_act(1).after_script(">........p>>..").frame)
    == Style { color: :red, bold: true, reverse: true }
}
