// The parks that the mime has to cross.
import ./game { Game }
import ./park { Park }

pub fn first() -> Game {
  Game.new(Park("""
    ##......#....~~~~##
    #...........~~~~~~#
    ...........~~~...~~
    .........@.~~~.h.~~
    ...........~~~...~~
    ...#........~~~~~~~
    #.......#....~~~~~#
    ##.....###....~~###
    """))
}
