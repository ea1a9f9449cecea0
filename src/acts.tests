import ./game { Action }
import ./helpers { actions, played }
import ./solver { shortest_win }
import ./walkthroughs { walkthrough_of }

test "every act can be won in par" {
  for act in all() {
    end = played(act.start, walkthrough_of(act).solution)
    expect end.outcome is :won and end.turns == act.par
  }
}

test "no act can be won under par" {
  set_time_limit(120s)
  act = each(all())
  expect shortest_win(act.start, _ => true)?.size == some(act.par)
}

test "every act needs every prop in its repertoire" {
  set_time_limit(300s)
  act = each(all())
  for kind in Set.of(act.start.repertoire) {
    expect shortest_win(act.start, current => current.repertoire.has(kind)) is none
  }
}

// The first eight acts have no beckons.
const first_with_beckons = 8

test "only the later acts give beckons, and they need every one" {
  for index, act in all() {
    expect (act.start.beckons > 0) == (index >= first_with_beckons)
    expect shortest_win(act.start, current => current.beckons > 0) is none
  }
}

fn wins(start: Game, moves: [Action]) -> Bool {
  var current = start
  for action in moves {
    current = current.after(action) catch _ { return false }
  }

  current.outcome is :won
}

// Steps only pass the time if he could wait in place of one, and of a later one that undoes it.
test "the acts with beckons are won in par with three waits at most, and no pacing" {
  act = each(all().filter(it => it.start.beckons > 0))
  (start, moves) = (act.start, actions(walkthrough_of(act).solution))
  expect wins(start, moves) and moves.count(action => action is :wait) <= 3
  for later in 0..moves.size {
    for earlier in 0..later {
      (:walk(out), :walk(back)) = (moves[earlier], moves[later]) else continue
      if out.dx != -back.dx or out.dy != -back.dy { continue }

      var idler = copy moves
      (idler[earlier], idler[later]) = (:wait, :wait)
      expect not wins(start, idler)
    }
  }
}

test "the relay needs both Ada and Ben to believe in the rope" {
  set_time_limit(120s)
  who = each(0, 1)
  expect shortest_win(relay().start, current => {
    rope = current.scene.props.find_where(prop => prop.kind is :rope) else return true
    not current.scene.spectators[who].believes(rope)
  }) is none
}

test "the eighth act can't be won unless Ben loses faith" {
  expect shortest_win(
    spell().start,
    current => not current.scene.spectators[0].opinions.has(:doubts),
  ) is none
}

test "the crossing can't be won unless Ben is led over the plank" {
  set_time_limit(120s)
  expect shortest_win(crossing().start, current => {
    current.scene.spectators[0].place.square.x <= 9  // The river's far edge.
  }) is none
}

test "the aside can't be won if Ada sees the beckon, since she leaves the wall" {
  start = aside().start
  expect shortest_win(start, current => {
    // A follower has five turns left only just after she has seen a beckon.
    (ada, ben) = (current.scene.spectators[0].place, current.scene.spectators[1].place)
    ben.turns_to_follow < 5 or ada.turns_to_follow == 5
  }) is none

  // This is the solution, with the beckon a square too soon. The plank holds, but not the wall.
  too_soon = played(start, "w^v<v<vv>>>f")
  expect too_soon.scene.spectators.all(spectator => spectator.place.turns_to_follow == 5)
  expect not too_soon.scene.is_solid(0)
  expect played(too_soon, ">^p>>>>>>").outcome is :hat_stolen
}

// The proofs that no spectator walks on water, or into the mime, need her to start this way.
test "routes stay clear of trees and terraces, and everyone starts on grass" {
  for act in all() {
    scene = act.start.scene
    expect scene.bodies().all(square => scene.park.ground_at(square) is :grass)
    for spectator in scene.spectators {
      expect spectator.place.square != scene.mime.square
      expect spectator.place.stroll.route.all(
        square => scene.park.ground_at(square) is :grass | :water
      )
    }

    if scene.dog is some(dog) {
      expect dog.route.all(square => scene.park.ground_at(square) is :grass)
    }
  }
}
