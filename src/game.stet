// One mirror's evenings before the star party. The true shape is private to this module, so the
// screen can only show what a test would, until the game is finished.
import random { Rng }
import ./blank
import ./mirror { Mirror }
import ./shape { Rings, Score, ring_count }
import ./stroke { Grip, Stroke }

pub const evening_count = 3
pub const turns_per_evening = 4
pub const turn_count = evening_count * turns_per_evening

// The same number always gives the same mirror, and the same luck.
pub type MirrorNumber = u32

// What the player does with a turn. A turn itself is a number, which counts from 0.
pub type Move = polish(Stroke) | rest

// All that a hand on the glass can tell, from the weakest heat mark to the strongest.
pub type Warmth = cold | warm | hot

// The swelling at which a ring feels hot.
const hot_swelling = 4

// A test of the mirror while it was cold, taken after `turn` moves.
pub data ColdTest { turn: Size, readings: Rings }

pub data Outcome {
  score: Score,
  starting_score: Score,
  profile: Rings,
  starting_profile: Rings,
  // One for each stroke, in order.
  grips: List<Grip>,
}

pub type Game {
  pub readonly number: MirrorNumber,
  // One for each turn that's been used.
  pub readonly played: List<Move> = [],
  pub readonly is_finished: Bool = false,
  pub readonly last_cold: ColdTest,
  mirror: Mirror,
  starting_surface: Rings,
  grips: List<Grip> = [],
  luck: Rng,
}
  claim @played.size < 12 or (@played.size == 12 and @is_finished)

  // However the mirror came to be cold, the last cold test is the one that's showing.
  claim if @mirror.is_cold() { shape.is_same_shape(@last_cold.readings, @mirror.surface) }
  claim shape.counts_from_lowest(@last_cold.readings)
  claim @last_cold.turn <= @played.size and (@last_cold.turn == @played.size) == @mirror.is_cold()

  // Heat is never even. A rest can't make it so, since an evening is too short to build up enough
  // for both the center and the edge to stay warm.
  claim @mirror.is_cold() or not shape.is_level(@mirror.heat)
  claim @mirror.is_cold() or @mirror.heat[0] + @mirror.heat[ring_count - 1] < 6 * (@played.size % 4)

  // Heights and heat stay small, so that no move can overflow, and the score is far from it.
  claim @grips.size <= @played.size
  claim every ring in 0..ring_count {
    0 <= @starting_surface[ring] <= 40
      and -7 * @played.size <= @mirror.surface[ring] <= 40
      and @mirror.heat[ring] <= 7 * @played.size
  }

pub fn Game.new(number: MirrorNumber) -> Game {
  claim result.played.is_empty() and not result.is_finished and result.is_cold()
  claim result.number == number and result.starting_surface == result.mirror.surface

  // Every mirror needs work, and eight steady strokes can make it perfect.
  claim shape.score(result.mirror.surface) <= 30 and blank.can_be_perfected(result.mirror.surface)

  var luck = random.new(number)
  starting_surface = blank.surface(edit luck)
  mirror = Mirror(starting_surface)
  Game { number, last_cold: cold_test(mirror, 0), mirror, starting_surface, luck }
}

pub fn Game.readings(self) -> Rings {
  claim never panics

  // A cold test reads true, and a warm one never does.
  claim shape.is_same_shape(result, @mirror.surface) == @is_cold()

  // A test adds each ring's own swelling to its height, and then counts from the lowest ring. So a
  // figure can err either way, and none tells how much glass has gone.
  claim shape.is_same_shape(
    shape.by_ring(ring => result[ring] - @mirror.heat[ring]),
    @mirror.surface,
  )
  claim shape.counts_from_lowest(result)

  // Beside a ring with a weaker heat mark, one with a stronger mark reads higher than it truly
  // stands. The player may be promised no more than this about which way a warm test errs.
  claim every ring in 0..ring_count {
    every other in 0..ring_count {
      if Int(@warmth()[ring]) > Int(@warmth()[other]) {
        result[ring] - result[other] > @mirror.surface[ring] - @mirror.surface[other]
      }
    }
  }

  @mirror.readings()
}

pub fn Game.is_cold(self) -> Bool {
  claim result == every ring in 0..ring_count { @mirror.heat[ring] == 0 }

  @mirror.is_cold()
}

pub fn Game.warmth(self) -> [Warmth; ring_count] {
  claim every ring in 0..ring_count {
    match result[ring] {
      :cold => @mirror.heat[ring] == 0
      :warm => 1 <= @mirror.heat[ring] <= 3
      :hot => @mirror.heat[ring] > 3
    }
  }

  shape.by_ring(ring => {
    swelling = @mirror.heat[ring]
    if swelling == 0 { Warmth.cold } else if swelling < hot_swelling { :warm } else { :hot }
  })
}

// Whether `after` is `before` with `warming` added. If that would swell every ring equally, the
// edge swells by a unit less.
pub spec fn builds_up(before: Rings, warming: Rings, after: Rings) -> Bool {
  is_even = every ring in 0..ring_count { before[ring] + warming[ring] == before[0] + warming[0] }
  every ring in 0..ring_count {
    lost = if is_even and ring == ring_count - 1 { 1 } else { 0 }
    after[ring] == before[ring] + warming[ring] - lost
  }
}

pub fn Game.play(edit self, move: Move) {
  claim never panics

  // No move puts glass back, and only a stroke takes it off.
  claim every ring in 0..ring_count { @mirror.surface[ring] <= (old @mirror.surface)[ring] }
  claim if move is :rest { @mirror.surface == old @mirror.surface }
  claim if move is :polish(chosen) and (old self).is_cold() and not old @is_finished {
    every ring in 0..ring_count {
      @mirror.surface[ring] == (old @mirror.surface)[ring] - chosen.wear[ring]
    }
  }

  // On any mirror, a stroke takes off the cut of the grip that the star party will tell of.
  claim if move is :polish(chosen) and not old @is_finished {
    @grips.last() is some(grip) and @grips == old @grips + [grip] and every ring in 0..ring_count {
      @mirror.surface[ring] == (old @mirror.surface)[ring] - chosen.cut(grip)[ring]
    }
  } else {
    @grips == old @grips
  }

  // Heat builds up while you polish, a rest leaves a sixth of it, and a night leaves none.
  claim if old @is_finished {
    @mirror.heat == old @mirror.heat
  } else if @played.size % 4 == 0 {
    @is_cold()
  } else if move is :polish(chosen) {
    not @is_cold()
      and @grips.last() is some(grip)
      and builds_up(old @mirror.heat, stroke.heat_from(chosen.cut(grip)), @mirror.heat)
  } else {
    every ring in 0..ring_count { @mirror.heat[ring] == (old @mirror.heat)[ring] / 6 }
  }

  claim @number == old @number and @starting_surface == old @starting_surface

  // The last cold test learns nothing from a warm mirror.
  claim if not @is_cold() { @last_cold == old @last_cold }

  // A move takes one turn, and only the twelfth ends the game.
  claim if old @is_finished {
    identical(self, old self)
  } else {
    @played.size == old @played.size + 1 and @is_finished == (@played.size == 12)
  }

  // The notes record the move that was made, and keep the earlier ones.
  claim if not old @is_finished { @played == old @played + [move] }

  if @is_finished { return }
  @played.push(move)
  match move {
    :polish(chosen) => @grips.push(@mirror.polish(chosen, Grip.all[@luck.below(Grip.all.size)]))
    :rest => @mirror.rest()
  }

  @is_finished = @played.size == turn_count
  if @played.size % turns_per_evening == 0 { @mirror.rest_overnight() }
  if @mirror.is_cold() { @last_cold = cold_test(@mirror, @played.size) }
}

fn cold_test(glass: Mirror, turn: Size) -> ColdTest {
  // This is why the test can't overflow.
  proved require glass.is_cold()
    and every ring in 0..ring_count { -84 <= glass.surface[ring] <= 40 }

  claim never panics

  ColdTest { turn, readings: glass.readings() }
}

pub fn Game.finish(edit self) {
  claim never panics

  // Finishing ends the game, and changes nothing else.
  claim @is_finished and identical(self, Game { ..old self, is_finished: @is_finished })

  @is_finished = true
}

pub fn Game.outcome(self) -> Outcome? {
  claim (result is not none) == @is_finished
  claim if result is some(revealed) {
    shape.is_same_shape(revealed.profile, @mirror.surface)
      and revealed.score == shape.score(@mirror.surface)
  }

  claim if result is some(revealed) {
    shape.is_same_shape(revealed.starting_profile, @starting_surface)
      and revealed.starting_score == shape.score(@starting_surface)
      and revealed.grips == @grips
  }

  // The chart has no room for a ring below 0.
  claim if result is some(revealed) {
    shape.counts_from_lowest(revealed.profile)
      and shape.counts_from_lowest(revealed.starting_profile)
  }

  if not @is_finished { return none }
  Outcome {
    score: shape.score(@mirror.surface),
    starting_score: shape.score(@starting_surface),
    profile: shape.above_lowest(@mirror.surface),
    starting_profile: shape.above_lowest(@starting_surface),
    grips: @grips,
  }
}

// Whether two games have had the same moves, and give the same tests and feel the same to the hand.
// Their true shapes, their exact heat, their grips and their luck may all differ.
pub spec fn look_alike(a: Game, b: Game) -> Bool {
  a.played == b.played
    and a.last_cold.readings == b.last_cold.readings
    and every ring in 0..ring_count {
      swollen(a, ring) - swollen(a, 0) == swollen(b, ring) - swollen(b, 0)
        and (a.mirror.heat[ring] == 0) == (b.mirror.heat[ring] == 0)
        and (a.mirror.heat[ring] > 3) == (b.mirror.heat[ring] > 3)
    }
}

spec fn swollen(current: Game, ring: Int) -> Int {
  (current.mirror.surface.get(ring) else 0) + (current.mirror.heat.get(ring) else 0)
}

// These two let a proof in another module speak of what's hidden. No code can call them.
pub spec fn true_mirror(current: Game) -> Mirror { current.mirror }

pub spec fn latest_grip(current: Game) -> Grip { current.grips.last() else :steady }
