// The parks that the mime has to cross.
import ./audience { Spectator }
import ./game { Game }
import ./park { Park }
import ./scene { Scene }

pub fn first() -> Game {
  map = """
    ##......#....~~~~##
    #...........~~~~~~#
    ...........~~~...~~
    .........@.~~~.h.~~
    ...........~~~...~~
    ...#........~~~~~~~
    #.......#....~~~~~#
    ##.....###....~~###
    """
  Game(Scene(Park(map), [Spectator(:ada, [(1, 4), (1, 2), (9, 2)])]), [:plank])
}
