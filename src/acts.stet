// The parks that the mime has to cross.
import ./audience { Spectator }
import ./game { Game }
import ./park { Park }

pub fn first() -> Game {
  Game.new(
    Park("""
      ##......#....~~~~##
      #...........~~~~~~#
      ...........~~~...~~
      .........@.~~~.h.~~
      ...........~~~...~~
      ...#........~~~~~~~
      #.......#....~~~~~#
      ##.....###....~~###
      """),
    [Spectator(:ada, [(1, 4), (1, 2), (8, 2)])],
  )
}
