import ./helpers { played, solutions }
import ./solver { shortest_win }

test "every act can be won in par" {
  expect solutions.size == all().size
  for number, act in all() {
    end = played(act.start, solutions[number])
    expect end.outcome is :won and end.turns == act.par
  }
}

test "no act can be won under par" {
  set_time_limit(120s)
  for act in all() {
    expect shortest_win(act.start, _ => true)?.size == some(act.par)
  }
}

test "every act needs every prop in its repertoire" {
  set_time_limit(300s)
  for act in all() {
    for kind in Set.of(act.start.repertoire) {
      expect shortest_win(act.start, current => current.repertoire.has(kind)) is none
    }
  }
}

test "the relay needs both Ada and Ben to believe in the rope" {
  set_time_limit(120s)
  who = each(0, 1)
  expect shortest_win(relay().start, current => {
    rope = current.scene.props.find_where(prop => prop.kind is :rope) else return true
    not current.scene.spectators[who].believes(rope)
  }) is none
}

test "the last act can't be won unless Ben loses faith" {
  expect shortest_win(
    spell().start,
    current => not current.scene.spectators[0].opinions.has(:doubts),
  ) is none
}

// The proofs that no spectator walks on water, or into the mime, need her to start this way.
test "routes stay clear of trees and terraces, and everyone starts on grass" {
  for act in all() {
    scene = act.start.scene
    expect scene.bodies().all(square => scene.park.ground_at(square) is :grass)
    for spectator in scene.spectators {
      expect spectator.place.square != scene.mime.square
      expect spectator.place.stroll.route.all(
        square => scene.park.ground_at(square) is :grass | :water
      )
    }

    if scene.dog is some(dog) {
      expect dog.route.all(square => scene.park.ground_at(square) is :grass)
    }
  }
}
