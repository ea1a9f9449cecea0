// What the player is doing: the act in progress, its turns to undo and redo, and the reply to the
// last key.
import ./acts { Act }
import ./game { Action, Game, Refusal }
import ./park { Direction }
import ./props { Kind }

pub type Prompt =
  | ready
  | refused(Refusal)
  | aiming(Kind)  // He has chosen a prop, and the next direction says where it goes.
  | reading_rules
  | nothing_to_redo
  | held_back(Action)  // This would make him fall, so it waits to be confirmed.

pub type App {
  pub readonly acts: Frozen<List<Act>>,
  pub readonly act_index: Size = 0,
  pub readonly game: Game,
  pub readonly prompt: Prompt = :ready,
  past: List<Frozen<Game>> = [],
  // What he did on each turn of this attempt. Those from `past.size` on have been taken back.
  moves: List<Action> = [],
  // The game after each of those moves, as it came out the first time.
  results: ProofOnly<List<Game>> = proof_only([]),
  // The fewest turns in which each act has been won so far, by its index.
  pub readonly best: Map<Size, Size> = Map(),
} where act_index < acts.size
  // "You would fall!" is never a false alarm.
  claim if @prompt is :held_back(action) {
    @game.after(action) returns next and next.outcome is :fell
  }
  // Undo goes back to the start of this act, through turns at which he could still play on.
  claim if @past.is_empty() {
    @game == @acts[@act_index].start
  } else {
    @past[0].value == @acts[@act_index].start
  }
  claim every earlier in @past { earlier.outcome is :playing }
  // The moves lead from the start of this act to their first results, and undo and redo only go
  // back and forth among those.
  claim @past.size <= @moves.size and @results.size == @moves.size
  claim every turn, action in @moves {
    first_seen(@acts[@act_index], @results, turn).after(action) returns next
      and next == @results[turn]
  }
  claim @game == first_seen(@acts[@act_index], @results, @past.size)
  claim every turn, earlier in @past {
    earlier.value == first_seen(@acts[@act_index], @results, turn)
  }
  // Only `confirm` can make him fall.
  claim every pub method except [confirm] {
    if @game.outcome is :fell { @game == old @game }
  }

// The game as it first was when this many turns had been played.
spec fn first_seen(act: Act, results: [Game], turns: Int) -> Game {
  results.get(turns - 1) else act.start
}

pub fn App.new(take program: List<Act>) -> App {
  require not program.is_empty()
  claim result.moves.is_empty()

  App { game: program[0].start, acts: Frozen.of(program) }
}

pub fn App.act(self) -> read Act { @acts[@act_index] }

// Returns the game as it was a turn ago.
pub fn App.previous(self) -> read Frozen<Game>? { @past.last() }

// Returns what he did on the turn since then, and never a move that has been taken back.
pub fn App.last_move(self) -> Action? { @moves.get(@past.size - 1) }

// Begins the act that's `offset` places on, going round at the ends.
pub fn App.begin_act(edit self, offset: Int) {
  claim @acts == old @acts and @act_index == (old @act_index + offset).floor_mod(@acts.size)
  claim @game == @acts[@act_index].start and @past.is_empty() and @prompt is :ready
  claim @moves.is_empty()

  @act_index = (@act_index + offset).floor_mod(@acts.size)
  @game = @acts[@act_index].start
  @past.clear()
  @moves.clear()
  @results = proof_only([])
  @prompt = :ready
}

// Takes back every turn, so that the whole attempt can be redone.
pub fn App.start_again(edit self) {
  claim @acts == old @acts and @act_index == old @act_index and @has_same_attempt(old self)
  claim @game == @acts[@act_index].start and @past.is_empty() and @prompt is :ready

  @game = @acts[@act_index].start
  @past.clear()
  @prompt = :ready
}

pub fn App.choose(edit self, kind: Kind) {
  claim @is_just_reprompted(old self)

  if @game.outcome is not :playing { return }
  @prompt = if @game.repertoire.has(kind) { :aiming(kind) } else { :refused(:none_left(kind)) }
}

pub fn App.open_rules(edit self) {
  claim @is_just_reprompted(old self)

  @prompt = :reading_rules
}

pub fn App.cancel(edit self) {
  claim @is_just_reprompted(old self)

  @prompt = :ready
}

// No turn has been added or forgotten, though some may have been taken back or redone.
spec fn App.has_same_attempt(self, before: App) -> Bool {
  @act_index == before.act_index and @moves == before.moves and @results == before.results
}

spec fn App.is_at_same_turn(self, before: App) -> Bool {
  @game == before.game and @past == before.past and @has_same_attempt(before)
}

// No time has passed, and no move is left waiting for Enter.
spec fn App.is_just_reprompted(self, before: App) -> Bool {
  @is_at_same_turn(before) and @prompt is not :held_back(_)
}

// The game has moved on by this action, and the one that it replaced is next in line for undo.
// Nothing is left to redo.
spec fn App.has_played(self, before: App, action: Action) -> Bool {
  before.game.after(action) returns next
    and @game == next
    and @past == before.past + [Frozen.of(before.game)]
    and @moves == before.moves[..before.past.size] + [action]
    and @prompt is :ready
}

// A move is played, unless it's refused or it's held back because it would end in a fall.
spec fn App.has_answered(self, before: App, action: Action) -> Bool {
  if before.game.after(action) returns next {
    if next.outcome is not :fell { return @has_played(before, action) }
    @is_at_same_turn(before) and @prompt == :held_back(action)
  } else {
    @is_just_reprompted(before) and @prompt is :refused(_)
  }
}

pub fn App.point(edit self, direction: Direction) {
  claim if old @prompt is :aiming(kind) {
    @has_answered(old self, :perform(kind, direction))
  } else {
    @has_answered(old self, :walk(direction))
  }

  @request(if @prompt is :aiming(kind) { :perform(kind, direction) } else { :walk(direction) })
}

// Plays a turn, unless it would end in a fall. Asking twice doesn't confirm, since keys repeat.
pub fn App.request(edit self, action: Action) {
  claim @has_answered(old self, action)

  next = @game.after(action) catch refusal {
    @prompt = :refused(refusal)
    return
  }

  if next.outcome is :fell {
    @prompt = :held_back(action)
  } else {
    @play_as_last_move(action, next)
  }
}

// Plays the turn that the player was warned about.
pub fn App.confirm(edit self) {
  claim if old @prompt is :held_back(action) {
    @has_played(old self, action) and @game.outcome is :fell
  } else {
    identical(self, old self)
  }

  // A fall that `redo` held back comes out as it first did, and no later turn is lost by it.
  claim if old @prompt is :held_back(action) and (old @moves).get(old @past.size) == some(action) {
    @has_same_attempt(old self)
  }

  :held_back(action) = @prompt else return
  next = @game.after(action) catch _ { panic("an action that was held back is still allowed") }
  @play_as_last_move(action, next)
}

// The move takes the place of any that were waiting to be redone. A fall that's redone comes here
// too, and only replaces itself, since no turn can follow a fall.
fn App.play_as_last_move(edit self, action: Action, take next: Game) {
  proved require @game.after(action) returns later and later == next

  @moves.truncate(@past.size)
  @moves.push(action)
  @results = proof_only(@results[..@past.size] + [next])
  @advance(next)
}

fn App.advance(edit self, take next: Game) {
  proved require @past.size < @results.size and next == @results[@past.size]

  if next.outcome is :won {
    @best[@act_index] = min(next.turns, @best.get(@act_index) else next.turns)
  }

  @past.push(Frozen.of(replace(edit @game, next)))
  @prompt = :ready
}

pub fn App.undo(edit self) {
  claim @prompt is :ready and @has_same_attempt(old self)
  claim if (old @past).is_empty() {
    @is_just_reprompted(old self)
  } else {
    @past + [Frozen.of(@game)] == old @past
  }

  if @past.pop() is some(earlier) { @game = earlier.into_owned() }
  @prompt = :ready
}

// Plays again the turn that was last taken back. A fall is held back, as it was the first time.
pub fn App.redo(edit self) {
  claim @has_same_attempt(old self)
  claim match (old @results).get(old @past.size) {
    none => @is_at_same_turn(old self) and @prompt is :nothing_to_redo
    some(first) if first.outcome is :fell =>
      @is_at_same_turn(old self) and @prompt == :held_back(@moves[@past.size])
    some(first) =>
      @game == first and @past == old @past + [Frozen.of(old @game)] and @prompt is :ready
  }

  action = @moves.get(@past.size) else {
    @prompt = :nothing_to_redo
    return
  }

  next = @game.after(action) catch _ { panic("a turn that was taken back is still allowed") }
  if next.outcome is :fell { @prompt = :held_back(action) } else { @advance(next) }
}
