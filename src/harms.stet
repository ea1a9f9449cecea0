// What must never happen, in a player's words. The claims beside the code restate its rules, and so
// would share their mistakes. These don't, and are proved from them for every game.
import ./game { Game }

// Over water or in the air, he falls unless a believer is watching something under him.
pub proof fn nobody_floats(current: Game) {
  require current.outcome is not :fell

  spec now = current.scene
  spec ground = now.park.ground_at(now.mime.square)
  claim if ground is :water or (ground is :grass and now.mime.is_high) {
    any id, prop in now.props {
      prop.squares.has(now.mime.square) and any spectator in now.spectators {
        spectator.opinions[id] is :believes and spectator.sees_prop(now.park, prop)
      }
    }
  }
}
