// Plays the page at random beside a plain model of Undo, Start over, Take over, reloads and the
// shelf. The model keeps only the aims of the cracks, and plays them again to see where a bowl
// stands.
import random
import test_tabs { BrowserTab, becomes_true, wait }
import ./bowls { Bowl, nine }
import ./helpers {
  advice, agree, captions, fire_bowl, go_to, is_running, last_branch, open_game, question, saves,
  start_unsteered, tally, title, wait_for_ending, wasted_branch, way_of, west,
}
import ./rules/game { Game }
import ./rules/tip { Steering }
import ./rules/vector { Vector, xy }

with test_tabs

type Deed =
  | crack(Vector)
  | undo
  | start_over
  | choose(Bowl)
  | reload

  // The player is to be asked about this many cracks of their own, or not asked if it's 0.
  | take_over(cracks: Size, own: Size)

data Aim { place: Vector, steering: Steering = :straight }

data ModelTry { aims: List<Aim> = [], earlier: List<List<Aim>> = [] }

fn ModelTry.is_all_in_undo(self) -> Bool { @aims.is_empty() and not @earlier.is_empty() }

fn ModelTry.reloaded(self) -> ModelTry {
  ModelTry { aims: @aims, earlier: List.filled_by(@aims.size, count => @aims[..count].list()) }
}

data Model {
  bowl: Bowl = :first_frost,
  attempt: ModelTry = ModelTry {},
  waiting: Map<Bowl, ModelTry> = Map(),
  best: Map<Bowl, Int> = Map(),

  // The number of cracks in the finished bowl that's on display.
  shown: Int? = none,
}

fn Model.replay(self) -> Game {
  var game = Game(@bowl.design())
  for aim in @attempt.aims {
    if game.start(aim.place) { _ = game.run(60.0, aim.steering) }
  }

  game
}

fn Model.apply(edit self, deed: Deed) {
  match deed {
    :crack(aim) => if @shown is none { @crack(Aim { place: aim }) }
    :undo => if @shown is none and @attempt.earlier.pop() is some(aims) { @attempt.aims = aims }
    :start_over => {
      if not @attempt.aims.is_empty() { @attempt.earlier.push(@attempt.aims) }
      @attempt.aims = []
      @shown = none
    }
    :choose(bowl) => {
      // Looking at another bowl never costs the player a crack, or a step of Undo.
      @waiting[@bowl] = @attempt
      @bowl = bowl
      @attempt = @waiting.swap_remove(bowl) else ModelTry {}
      @shown = if @attempt.aims.is_empty() { @best.get(bowl) } else { none }
    }
    :take_over(cracks, _) => {
      // It's just as if the player had made them.
      @apply(:start_over)
      for stroke in way_of(@bowl)[..cracks] {
        @crack(Aim { place: stroke.press, steering: :toward(stroke.lead) })
      }
    }
    :reload => {
      // A reload never costs the player a crack. Undo then has a step for each, and no others.
      @attempt = @attempt.reloaded()
      for _, edit attempt in @waiting { attempt = attempt.reloaded() }
      if @attempt.aims.is_empty() {
        bowl = nine.first_where(it => not @best.has(it)) else panic("every bowl is finished")
        @apply(:choose(bowl))
      }
    }
  }
}

fn Model.crack(edit self, aim: Aim) {
  @attempt.earlier.push(@attempt.aims)
  @attempt.aims.push(aim)
  if @replay().is_alone.has(false) { return }
  count = @attempt.aims.size
  @best[@bowl] = min(count, @best.get(@bowl) else count)
  @shown = count
  @attempt = ModelTry {}
}

fn carry_out(tab: BrowserTab, deed: Deed) {
  match deed {
    :crack(aim) => {
      start_unsteered(tab, aim)
      if is_running(tab) { wait_for_ending(tab) }
    }
    :undo => tab.press("z")
    :start_over => tab.press("r")
    :choose(bowl) => go_to(tab, bowl)
    :reload => tab.reload()
    :take_over(cracks, own) => {
      tab.press("s")
      expect becomes_true(60s, () => advice(tab).contains("Crack {cracks + 1} of"))
      before = saves(tab)
      tab.press("t")
      expect tab.is_visible(question) == (own > 0)
      if own > 0 {
        expect tab.has_text(question, "your {own} crack") and saves(tab) == before
        agree(tab)
      }
    }
  }
}

fn expect_agreement(tab: BrowserTab, model: Model) {
  game = model.replay()
  flowers = game.design.flowers.size
  alone = if model.shown is none { game.is_alone.count(it => it) } else { flowers }
  cracks = model.shown else model.attempt.aims.size
  expect title(tab) == model.bowl.title()
  expect tally(tab) == ["{alone} of {flowers}", "{cracks} ({flowers - 1} is flawless)"]
  expect tab.is_disabled("Start over") == (cracks == 0)
  expect tab.is_visible("Undo") == (model.shown is none)
  if model.shown is none {
    expect tab.is_disabled("Undo") == model.attempt.earlier.is_empty()
  }

  expect captions(tab)[0] == match model.best.get(:first_frost) {
    none => "3 flowers"
    some(2) => "flawless"
    some(count) => "{count} cracks"
  }
}

// The aims are those that finish the first bowl, with now and then a wasted one.
fn random_deed(edit rng: random.Rng, model: Model) -> Deed {
  match rng.below(16) {
    0..=6 if model.attempt.aims.is_empty() => :crack(west)
    0..=6 => :crack(if rng.below(3) == 0 { wasted_branch } else { last_branch })
    7..=9 => :undo
    10 | 11 => :start_over
    12 | 13 => :choose(:first_frost)
    14 => :choose(:four_winds)
    else => :reload
  }
}

// A deed may be done while a new crack is running, which should then leave no trace.
data Turn { deed: Deed, interrupts: Bool, after: Model }

fn session(seed: Int) -> List<Turn> {
  var rng = random.new(seed), model = Model {}, turns = List<Turn>()
  for _ in 0..25 {
    deed = random_deed(edit rng, model)
    interrupts = deed is :start_over | :choose(_) | :reload and rng.below(2) == 0
    model.apply(deed)
    turns.push(Turn { deed, interrupts, after: model })
  }

  turns
}

// These reach every case that the last test lists.
const seeds = [0, 1, 2, 30, 241]

test "the page agrees with a plain model of a player's session" {
  set_time_limit(5m)
  tab = open_game()
  for turn in session(each(seeds)) {
    if turn.interrupts {
      start_unsteered(tab, last_branch)
      wait(200ms)
    }

    carry_out(tab, turn.deed)
    expect_agreement(tab, turn.after)
  }
}

test "the sessions finish a bowl, look at it again, and come back to a half-finished one" {
  set_time_limit(120s)
  turns = seeds.flat_map(session)
  expect turns.any(turn => turn.deed is :crack(_) and turn.after.shown is not none)
  expect turns.any(turn => turn.deed is :choose(_) and turn.after.shown is not none)
  expect turns.any(turn => turn.deed is :choose(_) and not turn.after.attempt.aims.is_empty())
  expect turns.any(turn => turn.deed is :start_over and not turn.after.best.is_empty())
  expect turns.any(turn => turn.deed is :reload and not turn.after.best.is_empty())
  expect turns.any(turn => turn.interrupts)
  expect turns.any(turn => turn.after.waiting.any((_, attempt) => not attempt.aims.is_empty()))

  // They also come back to a bowl whose cracks only Undo has, with a piece on display and without.
  comebacks = turns.filter(turn => turn.deed is :choose(_) and turn.after.attempt.is_all_in_undo())
  expect Set.of(comebacks.map(turn => turn.after.shown is none)).size == 2

  // They reload with cracks on the table, on a bowl that's on the shelf, and on one that's waiting.
  reloads = turns.filter(turn => turn.deed is :reload).map(turn => turn.after)
  expect reloads.any(model => model.attempt.aims.size > 1)
  expect reloads.any(model => not model.attempt.aims.is_empty() and model.best.has(model.bowl))
  expect reloads.any(model => model.waiting.any((_, attempt) => not attempt.aims.is_empty()))
}

test "watching and firing between the moves cost no piece, crack or step of Undo" {
  set_time_limit(5m)
  tab = open_game()
  var rng = random.new(each(30, 241)), model = Model {}
  for turn in 0..20 {
    deed = random_deed(edit rng, model)
    model.apply(deed)
    carry_out(tab, deed)
    if turn % 2 == 0 {
      tab.press("s")
      wait(1600ms)
      for key in ["z", "r", "space", "escape"] { tab.press(key) }
    } else {
      // The model knows only that the player looked at another bowl, and came back.
      fire_bowl(tab, :easy, turn)
      go_to(tab, model.bowl)
      model.apply(:choose(model.bowl))
    }

    expect_agreement(tab, model)
  }
}

test "cracks that are taken over between the moves are like the player's own" {
  set_time_limit(5m)
  tab = open_game()
  var rng = random.new(each(30, 241)), model = Model {}
  for turn in 0..24 {
    deed = if turn % 4 == 2 {
      Deed.take_over(1 + rng.below(way_of(model.bowl).size - 1), model.attempt.aims.size)
    } else {
      random_deed(edit rng, model)
    }

    model.apply(deed)
    carry_out(tab, deed)
    expect_agreement(tab, model)
  }

  // No step of Undo has been lost, or added.
  while model.shown is none and not model.attempt.earlier.is_empty() {
    model.apply(:undo)
    carry_out(tab, :undo)
    expect_agreement(tab, model)
  }
}
