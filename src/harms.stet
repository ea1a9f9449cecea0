// What must never happen, in a player's words. The claims beside the code restate its rules, and so
// would share their mistakes. These don't, and are proved from them for every game.
import ./game { Action, Game }
import ./park { Direction }

// Over water or in the air, he falls unless a believer is watching something under him.
pub proof fn nobody_floats(current: Game) {
  require current.outcome is not :fell

  spec now = current.scene
  spec ground = now.park.ground_at(now.mime.square)
  claim if ground is :water or (ground is :grass and now.mime.is_high) {
    any id, prop in now.props {
      prop.squares.has(now.mime.square) and any spectator in now.spectators {
        spectator.opinions[id] is :believes and spectator.sees_prop(now.park, prop)
      }
    }
  }
}

// He moves a square at most, and never onto a tree or a wall that was solid as he stepped.
pub proof fn no_step_passes_through_anything(current: Game, action: Action) {
  claim if current.after(action) returns next and next.scene.mime != current.scene.mime {
    (from, to) = (current.scene.mime.square, next.scene.mime.square)
    (to.x - from.x).abs() + (to.y - from.y).abs() == 1
      and current.scene.park.ground_at(to) is not :tree
      and not current.scene.has_solid(:wall, to)
  }
}

pub proof fn only_stairs_lead_up_or_down(current: Game, action: Action) {
  claim if current.after(action) returns next {
    (from, to) = (current.scene.mime, next.scene.mime)
    (from.is_high or not to.is_high or current.scene.has_solid(:stairs, to.square))
      and (to.is_high or not from.is_high or current.scene.has_solid(:stairs, from.square))
  }

  // Nor does he get onto a terrace while staying at ground level.
  claim if current.after(action) returns next and next.scene.mime != current.scene.mime {
    next.scene.mime.is_high or current.scene.park.ground_at(next.scene.mime.square) is not :terrace
  }
}

pub proof fn open_grass_is_never_refused(current: Game, direction: Direction) {
  require current.outcome is :playing and current.turns < Size.largest()

  spec now = current.scene
  claim if now.mime.square.neighbor(direction) is some(square)
      and now.park.ground_at(square) is :grass
      and not now.has_body_at(square)
      and not now.has_solid(:wall, square) {
    not (current.after(:walk(direction)) fails _)
  }
}
