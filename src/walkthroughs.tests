// What the tests know of each act. A new act needs an entry here.
import ./acts { Act }
import ./window { in_own_act }

// Each of these is a script, from the start of the act.
pub data Walkthrough {
  // A win in par.
  solution: Text,
  // A way onto a prop that fades if he stays there, or none if there's no prop to stand on.
  near_fall: Text?,
  // Ways to get to just before a turn that few random walks come across.
  before_rare_turns: List<Text> = [],
}

// In The Box, miming a plank to the right after this makes news of three rows.
pub const before_busy_turn = "...^^w<.vw>......>"

pub fn walkthrough_of(act: Act) -> Walkthrough {
  match act.title {
    "The Plank" => Walkthrough { solution: ".......>p>>>>>>", near_fall: "^..>.^<>>p>>>" }
    "The Invisible Wall" => Walkthrough { solution: "vv>>>w<>>>>>^^>>", near_fall: none }
    "The Stairs" => Walkthrough { solution: ".v>vv>>>s>>>>", near_fall: ".<<s<.<" }
    "After You" => Walkthrough { solution: ".vv>>>p>>>>>>>>^^s>>>>", near_fall: "s>>" }
    "The Tightrope" => Walkthrough {
      solution: "....>>>s<vw>^<^^r>>>>>>>>>>>>>>",
      near_fall: ">>.>v>svv..",
    }
    "The Box" => Walkthrough {
      solution: "....w<^^w<v>p>>>>p>>>>>>>",
      near_fall: "^.><>.p>>",
      before_rare_turns: [before_busy_turn],
    }
    "The Relay" => Walkthrough { solution: "....<s>>>r>>>>>>>>>>>>>>>>", near_fall: "^>.s^^." }
    "Breaking the Spell" => Walkthrough {
      solution: ".w<............<.>>>>>p>>>>>",
      near_fall: ".w<............<.>>>>>p>>......",
    }
    "Follow Me" => Walkthrough { solution: "f>>>p>>>>>>", near_fall: "f>>>p>>.." }
    "The Crossing" => Walkthrough { solution: "p>>>f>>>>s>>>v>", near_fall: "p>>>f>>>>s>>." }
    "The Aside" => Walkthrough {
      solution: "w^v<v<vv>>>>f^p>>>>>>>",
      near_fall: "w^v<v<vv>>>>f^p>>.....",
    }
    "A Captive Audience" => Walkthrough {
      solution: "v>vf>.^^w<>s^^>r>>>>>>>>>>>",
      near_fall: ">>>f.s^^.....",
    }
    else => panic("{act.title} has no walkthrough")
  }
}

// The acts' solutions, in the order that they're played.
pub const solutions: List<Text> = acts.all().map(act => walkthrough_of(act).solution)

// Where he can't fall by waiting, the danger is the dog, and that's there from the start.
pub fn Walkthrough.into_danger(self) -> Text { @near_fall else "" }

test "each act has a way to the warning banner, unless it gives nothing but walls" {
  for act in acts.all() {
    if walkthrough_of(act).near_fall is some(script) {
      expect in_own_act(act.start).after_script(script + ".".repeat(12)).text.contains("WARNING")
    } else {
      expect act.start.repertoire.all(kind => kind is :wall)
    }
  }
}
