// Wanders through each act, trying every move at every turn, to meet the rare turns on which a lot
// happens at once.
import random
import ./acts { Act }
import ./helpers { listed, played }
import ./solver { choices }
import ./walkthroughs { walkthrough_of }
import ./window { Window, squeezed }

// `found` has the app just after a move, for each different set of words below the park. `starts`
// has the latest turn that had each wording, with the mime either inside a prop or not.
type Search {
  act: Act,
  rng: random.Rng,
  found: Map<List<Text>, App> = Map(),
  starts: Map<(List<Text>, Bool), Game> = Map(),
}

// So that rare events get to pile up, each walk sets out from a turn that an earlier one found.
fn wordings(act: Act) -> List<App> {
  var search = Search { act, rng: random.new(0) }
  for _ in 0..=1000 {
    search.walk_from(search.rng.choice(search.starts.values()) else act.start)
  }

  for script in walkthrough_of(act).before_rare_turns {
    search.walk_from(played(act.start, script))
  }

  search.found.values()
}

fn Search.walk_from(edit self, start: Game) {
  var current = start
  for _ in 0..30 {
    var onward = List<Game>()
    for action in choices(current) {
      // With only one act, a win is also the end of the game.
      var state = App([Act { ..@act, start: current }])
      state.request(action)
      words = words_for(state)
      if is_worth_going_on(state) {
        onward.push(state.game)
        @starts[(words, is_mime_inside(state.game.scene))] = state.game
      }

      @found[words] = state
    }

    // The first choice is to wait, which is how spectators get away and come back.
    current = (if @rng.below(2) == 0 { onward.first() } else { @rng.choice(onward) }) else break
  }
}

// A prop that nobody saw would leave less to tell of on later turns.
fn is_worth_going_on(state: App) -> Bool {
  now = state.game.scene
  is_wasted = now.props.size > 0 and not now.has_believer(now.props.size - 1)
  state.prompt is :ready and state.game.outcome is :playing and not is_wasted
}

fn is_mime_inside(now: Scene) -> Bool {
  not now.mime.is_high and now.props.any(prop => prop.fills(now.mime.square))
}

fn words_for(state: App) -> List<Text> {
  now = state.game.scene
  now.spectators.map(spectator => state_of_mind(now, spectator)) + [message(state)]
}

test "whatever is said below the park is on the smallest screen in full" {
  set_time_limit(120s)
  var longest = 0
  for act in acts.all() {
    for state in wordings(act) {
      screen = Window(state).render().text
      expect not screen.contains("…")
      for text in words_for(state) {
        expect squeezed(screen).contains(squeezed(text))
        longest = max(longest, text.char_count())
      }
    }
  }

  // The search has to get as far as a message that's too long for two rows.
  expect longest > 2 * 76
}

// "Nobody saw that" names no prop, so anything that came before it would be taken for its subject.
test "the news of a turn begins with what the mime made, if he made anything" {
  set_time_limit(120s)
  var with_doubts = 0
  for act in acts.all() {
    for state in wordings(act) {
      (now, text) = (state.game.scene, message(state))
      before = state.previous() else continue
      if state.game.outcome is not :playing or now.props == before.scene.props { continue }

      id = now.props.size - 1
      witnesses = now.spectators.filter(who => who.believes(id))
      expect text.starts_with(
        if witnesses.is_empty() {
          "Nobody saw that"
        } else {
          "{listed(witnesses)} saw you make {now.props[id].kind.name} {id + 1}."
        }
      )
      if text.contains("loses faith") { with_doubts += 1 }
    }
  }

  expect with_doubts >= 5
}
