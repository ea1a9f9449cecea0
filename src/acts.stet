// The acts, in the order that they're played.
import ./audience { Spectator }
import ./game { Game }
import ./park { Park }
import ./scene { Scene }
import ./stroll { Stroll }

// `par` is the fewest turns in which the hat can be reached.
pub data Act { title: Text, hint: Text, par: Size, start: Game } where start.outcome is :playing

pub fn Act.is_in_par(self, turns: Size) -> Bool { turns <= @par }

pub fn all() -> List<Act> {
  [
    plank(),
    wall(),
    stairs(),
    escort(),
    tightrope(),
    box(),
    relay(),
    spell(),
    follow(),
    crossing(),
    aside(),
    captive(),
  ]
}

fn plank() -> Act {
  map = """
    ##......#....~~~~##
    #...........~~~~~~#
    ...........~~~...~~
    .........@.~~~.h.~~
    ...........~~~...~~
    ...#........~~~~~~~
    #.......#....~~~~~#
    ##.....###....~~###
    """
  ada = Spectator(:ada, [(1, 4), (1, 2), (9, 2)])
  Act {
    title: "The Plank",
    hint: "Stand at the pond's edge, and wait (space) until Ada's light reaches the water. "
      + "Then press p and → to mime a plank. It's solid while she can see it.",
    par: 14,
    start: Game(Scene(Park(map), [ada]), [:plank]),
  }
}

fn wall() -> Act {
  map = """
    ###....#####...####
    #........###.....##
    #.....@...###...h.#
    ..##......####....#
    ..##.............##
    ..###.....####..###
    .......#...#~~~~~##
    ##....###.#~~~~~~~#
    """
  ben = Spectator(:ben, [(9, 7), (9, 5)])
  dog = Stroll([(5, 6), (1, 6), (1, 1), (4, 1), (4, 4), (16, 4), (16, 2)], head_start: 5)
  Act {
    title: "The Invisible Wall",
    hint: "That dog wants your hat, and it's twice as fast as you. Mime a wall across its "
      + "path (w), somewhere that Ben will see it.",
    par: 15,
    start: Game(Scene(Park(map), [ben], dog), [:wall]),
  }
}

fn stairs() -> Act {
  map = """
    ##......@##...#####
    #...........#.....#
    ....#####...#.^^^.#
    ....#####.....^H^.#
    ....#####...#.^^^.#
    ............#.....#
    #.....~~~...##...##
    ##...~~~~~...######
    """
  ada = Spectator(:ada, [(3, 1), (10, 1), (10, 5), (3, 5)])
  Act {
    title: "The Stairs",
    hint: "Your hat is up on the terrace, and stairs (s) will get you there. But Ada can't "
      + "see through trees.",
    par: 12,
    start: Game(Scene(Park(map), [ada]), [:stairs]),
  }
}

fn escort() -> Act {
  map = """
    ###....~~~###...###
    #......~~~.##.....#
    #......~~~..#..^^.#
    #..@.#.~~~..#..^H.#
    #....#.~~~..#.....#
    #......~~~........#
    ##.....~~~..##...##
    ###...#~~~#########
    """
  ben = Spectator(:ben, [(1, 1), (1, 5), (14, 5)], head_start: 1)
  Act {
    title: "After You",
    hint: "There's nobody on the far bank to believe in stairs. A spectator will cross a "
      + "plank if he believes in it, and it's on his path.",
    par: 20,
    start: Game(Scene(Park(map), [ben]), [:plank, :stairs]),
  }
}

fn tightrope() -> Act {
  map = """
    #####~~~~~~~~~~~###
    ###~~~~~~~~~~~~~^^#
    ##^^^~~~~~~~~~~~^H#
    ##^^^~~~~~~~~~~~~##
    #.@....~~~~~~~~~~##
    #.###..~~~~~~~~~~~#
    #.###..#~~~~~~~~###
    ........#~~~~~#####
    """
  ben = Spectator(:ben, [(0, 7), (6, 7), (6, 4)])
  Act {
    title: "The Tightrope",
    hint: "A rope (r) runs from up high to another terrace. It's a long way over, and Ben "
      + "never stays. People turn round at walls, as dogs do.",
    par: 28,
    start: Game(Scene(Park(map), [ben]), [:stairs, :rope, :wall]),
  }
}

fn box() -> Act {
  map = """
    #........##~~~~####
    ######..##~~~~~~###
    #~~~##..#~~~~~~..##
    ~~~~~#...~~~~~~..h#
    #~~~##.@#~~~~~~..##
    ######..##~~~~~~###
    #.......##~~~~~####
    ###....####~~~#####
    """
  cleo = Spectator(:cleo, [(1, 0), (6, 0), (6, 6), (1, 6)], head_start: 1)
  Act {
    title: "The Box",
    hint: "Cleo can see a long way, but only through the gap in the trees. Every mime knows"
      + " how to do the box.",
    par: 21,
    start: Game(Scene(Park(map), [cleo]), [:wall, :wall, :plank, :plank]),
  }
}

fn relay() -> Act {
  map = """
    #.......###########
    ##.####.###~~~~~~##
    .#.#~~~...~~~~~~~~#
    ...~~~~~~~~~~~~~~##
    .@^~~~~~~~~~~~~~^H#
    .~~~~~~~~~~~~~~~~~#
    .#########~~~~~...#
    .......####~~~~...#
    """
  ada = Spectator(:ada, [(6, 7), (0, 7), (0, 2)], head_start: 4)
  ben = Spectator(:ben, [(9, 2), (7, 2), (7, 0), (2, 0), (2, 2)], head_start: 5)
  cleo = Spectator(:cleo, [(16, 6)])
  Act {
    title: "The Relay",
    hint: "Cleo has the best seat, but she'll never see a thing made. Any believer will do,"
      + " and any part of the rope.",
    par: 24,
    start: Game(Scene(Park(map), [ada, ben, cleo]), [:stairs, :rope]),
  }
}

fn spell() -> Act {
  map = """
    #......#####~~~~~~#
    #.####.######~~~~~~
    #.####.#######~~..~
    .........@....~~.h~
    #.############~~..~
    #.###########~~~~~~
    #...........###~~~#
    ###......##########
    """
  ben = Spectator(:ben, [(3, 0), (6, 0), (6, 3), (13, 3)], head_start: 6)
  dog = Stroll([(11, 6), (1, 6), (1, 3), (13, 3)], head_start: 15)
  Act {
    title: "Breaking the Spell",
    hint: "Dog! Wall, quickly! But then Ben can't get past either, unless he comes back to "
      + "find you standing inside it.",
    par: 26,
    start: Game(Scene(Park(map), [ben], dog), [:wall, :plank]),
  }
}

fn follow() -> Act {
  map = """
    ##....##.....~~~~##
    #.......#...~~~~~~#
    #..........~~~...~~
    .......@...~~~.h.~~
    #..........~~~...~~
    #..##.......~~~~~~~
    #####...#....~~~~~#
    ######.###....~~###
    """
  ada = Spectator(:ada, [(4, 4)])
  Act {
    title: "Follow Me",
    hint: "Ada can't see the pond from her seat. Press f to beckon while she sees you, and "
      + "she'll follow you for six turns. Then she goes back, so don't dawdle.",
    par: 10,
    start: Game(Scene(Park(map), [ada]), [:plank], beckons: 1),
  }
}

fn crossing() -> Act {
  map = """
    ######~~~~#########
    ####..~~~~#########
    ###....~~~.#...####
    ###...@~~~....^^###
    ###....~~~....^H###
    ####..~~~~.#...####
    #####~~~~~~########
    #####~~~~##########
    """
  ben = Spectator(:ben, [(6, 4)])
  Act {
    title: "The Crossing",
    hint: "Ben will follow you over a plank that he believes in. But six turns isn't long, "
      + "so save your beckon for as long as he can see you.",
    par: 13,
    start: Game(Scene(Park(map), [ben]), [:plank, :stairs], beckons: 1),
  }
}

fn aside() -> Act {
  map = """
    ######...........##
    #~~~####@#######.##
    ~~~~#....###~~~#.~#
    ~~~~#...##.~~~~~.~~
    #~~.....##.~~~..h~~
    ##.........~~~~~~~~
    ###......##~~~~~~~#
    #########~~~~~~####
    """
  ada = Spectator(:ada, [(7, 4)])
  ben = Spectator(:ben, [(7, 6)])
  dog = Stroll([(6, 0), (16, 0), (16, 4)])
  Act {
    title: "The Aside",
    hint: "Wall off that dog! Somebody has to stay and watch the wall, but everyone who sees "
      + "you beckon will follow. Look at who sees you before you do.",
    par: 20,
    start: Game(Scene(Park(map), [ada, ben], dog), [:wall, :plank], beckons: 1),
  }
}

fn captive() -> Act {
  map = """
    ##~~~######~~~~~###
    #~~~~##~~~~~~~~~~##
    ########~~~~~~~~^^#
    ######.^~~~~~~~~^H#
    ##.@....~~~~~~~~~##
    ##....##~~~~~~~~~~#
    ###....#~~~~~~~~###
    ########~~~~~######
    """
  ada = Spectator(:ada, [(2, 4)])
  ben = Spectator(:ben, [(3, 6)])
  Act {
    title: "A Captive Audience",
    hint: "Six turns won't see you over that rope. But a follower goes back only the way "
      + "that she came, and waits for as long as something solid is on it.",
    par: 24,
    start: Game(Scene(Park(map), [ada, ben]), [:wall, :stairs, :rope], beckons: 1),
  }
}
