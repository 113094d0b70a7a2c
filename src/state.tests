// These tests break each rule in `State.rules` on purpose. The routes never do, so nothing else
// would notice if a rule were weakened or removed.
import ./class { Taker }
import ./figures { Figures, figures_of }
import ./grid { Plot }
import ./ground { Grade, Ground }
import ./plateau

// Whether the rules let `user_id` make that edit to `before`.
fn is_allowed(before: State, user_id: Str, make_edit: fn(edit State)) -> Bool {
  var after = copy before, tx = saved_state.fake_tx(user_id, Moment.epoch())
  make_edit(edit after)
  saved_state.run_rules(before, after, edit tx)
  tx.broken_rule is none
}

// A State in which Ann has that game, as "0".
fn ann_has(game: Game = Game(Moment.epoch())) -> State {
  var state = State {}
  state.games.put(("ann", "0"), Private("ann", game))
  state
}

fn add_game(edit state: State, player: Str, number: Int) {
  state.games.put((player, "{number}"), Private(player, Game(Moment.epoch())))
}

test "a player can change only their own games" {
  expect is_allowed(ann_has(), "ann", state => state.games.remove(("ann", "0")))
  expect not is_allowed(ann_has(), "bo", state => state.games.remove(("ann", "0")))
  expect not is_allowed(ann_has(), "bo", state => add_game(edit state, "ann", 1))
}

test "a game belongs to the player who started it" {
  row = Private("ann", Game(Moment.epoch()))
  expect not is_allowed(ann_has(), "bo", state => state.games.insert(("bo", "1"), row))
}

fn may_become(earlier: Game, later: Game) -> Bool {
  is_allowed(ann_has(earlier), "ann", state => state.games.put(("ann", "0"), Private("ann", later)))
}

// Orders boreholes at those plots, and then plays that many weeks.
fn drilled(plots: [Int], weeks: Int, real: Ground = ground.unknown) -> Game {
  var game = Game(Moment.epoch())
  for index in plots { _ = game.order_borehole(Plot { index }) }
  for week in 1..=weeks { _ = game.play(week, real) }
  game
}

const rich = Ground(_ => [Grade { alumina: 50, silica: 2 }; 5])

test "a borehole is never swapped, nor canceled once it's drilled, and its result never changes" {
  expect may_become(drilled([0], 0), drilled([0, 1], 2))
  expect may_become(drilled([0], 0), drilled([], 0))

  // The eighth hole is for week 2.
  (seven, eight) = ([0, 1, 2, 3, 4, 5, 6], [0, 1, 2, 3, 4, 5, 6, 7])
  expect may_become(drilled(eight, 1), drilled(seven, 1))
  expect not may_become(drilled(eight, 1), drilled([0, 1, 2, 3, 4, 5, 7], 1))

  // In each of these pairs the reports are the same, since a week's drilling costs as much.
  weeks = each(0, 1)
  expect not may_become(drilled([0], weeks), drilled([1], weeks))
  expect not may_become(drilled([0, 1], weeks), drilled([1, 0], weeks))
  expect not may_become(drilled([0], 1), drilled([0], 1, rich))
}

test "a week that's been played never changes" {
  var played = Game(Moment.epoch())
  _ = played.play(1, ground.unknown)

  var advanced = copy played, replayed = Game(Moment.epoch())
  _ = advanced.play(2, ground.unknown)
  _ = replayed.order_borehole(Plot { index: 0 })
  _ = replayed.play(1, ground.unknown)

  expect may_become(played, advanced)
  expect not may_become(played, replayed) and not may_become(played, Game(Moment.epoch()))
}

test "a game never moves to another plateau" {
  (practice, invented) = (Game(Moment.epoch()), Game(Moment.epoch(), plateau.invent()))
  expect not may_become(practice, invented) and not may_become(invented, practice)
  expect not may_become(invented, Game(Moment.epoch(), plateau.invent()))
}

test "a player has at most 100 games" {
  expect is_allowed(ann_has(), "ann", state => for i in 1..100 { add_game(edit state, "ann", i) })
  expect not is_allowed(
    ann_has(),
    "ann",
    state => for i in 1..101 { add_game(edit state, "ann", i) },
  )
}

test "a removed member's games are deleted, and nobody else's are" {
  var state = State {}, tx = saved_state.fake_tx("ann", Moment.epoch())
  for player in ["ann", "bo"] { add_game(edit state, player, 0) }
  state.remove_member(edit tx, "ann")
  expect state.games.size() == 1 and state.games.has(("bo", "0"))
}

fn new_class(trainer: Str) -> Class {
  Class(trainer, Moment.epoch(), "January", plateau.invent(), [
    ("Ann", "a"),
    ("Bo", "b"),
    ("Cy", "c"),
  ])
}

fn the_class(state: State) -> Class { state.classes.get("c") else panic("there's a class") }

// In these tests, a trainee's game has their own name as its id.
fn seat(edit state: State, at: Int, player: Str) {
  _ = state.classes.update("c", class => class.take_seat(at, Taker { player, game: player }))
}

fn start_in_class(edit state: State, player: Str) {
  state.games.put((player, player), Private(player, Game(Moment.epoch(), the_class(state).plateau)))
}

fn close(edit state: State) { _ = state.classes.update("c", class => class.close()) }

// A State in which Tia has the class "c", and Bo has its second seat and his game.
fn bo_in_class(is_closed: Bool = false) -> State {
  var state = State {}
  state.classes.put("c", new_class("tia"))
  seat(edit state, 1, "bo")
  start_in_class(edit state, "bo")
  if is_closed { close(edit state) }
  state
}

test "only its trainer starts, closes or deletes a class" {
  user = each("tia", "ann")
  expect is_allowed(ann_has(), user, state => state.classes.put("c", new_class("tia")))
    == (user == "tia")
  expect is_allowed(bo_in_class(), user, state => state.classes.remove("c")) == (user == "tia")
  expect is_allowed(bo_in_class(), user, close) == (user == "tia")
}

// Puts back the class as it was when it started.
fn free_seats(edit state: State) {
  was = the_class(state)
  trainees = was.seats.map(each => (each.name, each.code))
  state.classes.put("c", Class("tia", Moment.epoch(), "January", was.plateau, trainees))
}

test "a class keeps its plateau, and a used code stays used" {
  expect not is_allowed(bo_in_class(), "tia", free_seats)

  expect not is_allowed(bo_in_class(), "bo", state => {
    state.classes.put("c", new_class("tia"))
    seat(edit state, 1, "bo")
  })
}

test "a seat and a new game on its class's plateau only come together" {
  user = each("ann", "tia")
  expect is_allowed(bo_in_class(), user, state => {
    seat(edit state, 0, "ann")
    start_in_class(edit state, "ann")
  }) == (user == "ann")

  expect not is_allowed(bo_in_class(), "ann", state => seat(edit state, 0, "ann"))
  expect not is_allowed(bo_in_class(), "ann", state => start_in_class(edit state, "ann"))
  elsewhere = each(none, some(plateau.invent()))
  expect not is_allowed(bo_in_class(), "ann", state => {
    seat(edit state, 0, "ann")
    state.games.put(("ann", "ann"), Private("ann", Game(Moment.epoch(), elsewhere)))
  })
}

// Puts back the class as it was before it closed.
fn reopen(edit state: State) {
  free_seats(edit state)
  seat(edit state, 1, "bo")
}

test "a closed class stays closed, and its seats and games stay as they are" {
  is_closed = each(false, true)
  expect is_allowed(bo_in_class(is_closed), "tia", state => reopen(edit state)) != is_closed
  expect is_allowed(bo_in_class(is_closed), "ann", state => {
    reopen(edit state)
    seat(edit state, 0, "ann")
    start_in_class(edit state, "ann")
    if is_closed { close(edit state) }
  }) != is_closed

  expect is_allowed(bo_in_class(is_closed), "bo", state => {
    var drilled_more = Game(Moment.epoch(), the_class(state).plateau)
    _ = drilled_more.order_borehole(Plot { index: 0 })
    state.games.put(("bo", "bo"), Private("bo", drilled_more))
  }) != is_closed
}

const unplayed = figures_of(Game(Moment.epoch()))

fn withdraw_bo(edit state: State, kept: Figures) {
  _ = state.classes.update("c", class => class.withdraw(1, kept))
}

test "a class's game is only deleted if its seat keeps its true figures" {
  kept = each(none, some(unplayed), some(Figures { ..unplayed, boreholes_drilled: 1 }))
  expect is_allowed(bo_in_class(is_closed: each(false, true)), "bo", state => {
    if kept is some(figures) { withdraw_bo(edit state, figures) }
    state.games.remove(("bo", "bo"))
  }) == (kept == unplayed)
}

test "a seat that's withdrawn after the closing can't be recorded as leaving before it" {
  expect not is_allowed(bo_in_class(is_closed: true), "bo", state => {
    reopen(edit state)
    withdraw_bo(edit state, unplayed)
    close(edit state)
    state.games.remove(("bo", "bo"))
  })
}

test "a seat isn't withdrawn while it has its game" {
  user = each("bo", "tia")
  before = bo_in_class(is_closed: each(false, true))
  expect not is_allowed(before, user, state => withdraw_bo(edit state, unplayed))
}

test "a withdrawn seat never gains, changes or loses its figures" {
  choices = [none, some(unplayed), some(Figures { ..unplayed, profit: 1 })]
  (kept, rewritten) = (each(choices), each(choices))
  var before = bo_in_class()
  before.games.remove(("bo", "bo"))
  without_figures = the_class(before)
  if kept is some(figures) { withdraw_bo(edit before, figures) }
  expect is_allowed(before, "bo", state => {
    state.classes.put("c", without_figures)
    if rewritten is some(figures) { withdraw_bo(edit state, figures) }
  }) == (kept == rewritten)
}
