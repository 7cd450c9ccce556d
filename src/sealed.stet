// A sealed crate. The answer is private to this module, and only gets out by `scan` or `open`.
import random { Rng }
import ./angle_search { has_no_repeats }
import ./beam { Direction }
import ./fairness
import ./grid { Contents }
import ./items { Item }
import ./levels { Allowance, Level }
import ./picture
import ./scan { Scan }

pub type Crate {
  pub readonly lineup: List<Item>,
  pub readonly allowance: Allowance,
  pub readonly jam: Direction? = none,  // The direction that it can't be scanned along.
  // Whether it stands in for one that the jam ruled out.
  pub readonly is_replacement: Bool = false,
  packing: Contents,
  answer: Size,  // A position in the lineup.
  // Angles that solve this crate, as was checked before it was dealt. A miss lists them.
  checked_angles: List<Direction>,
}
  claim @answer < @lineup.size and 2 <= @lineup.size <= 4

  // Every crate can be solved within its allowance, and without the jammed direction.
  claim @checked_angles.size <= @allowance
    and fairness.separates_one_item(@lineup, @packing, @checked_angles, @answer)
  claim every direction in @checked_angles { direction != @jam }

  // Without a jam, the same angles would work whichever item was the answer.
  claim if @jam is none {
    fairness.separates_every_item(@lineup, @packing, @checked_angles)
  }

  // Only a jam replaces a crate.
  claim if @is_replacement { @jam is not none }

  // A repeated scan is refused, so angles that relied on one couldn't be followed.
  claim has_no_repeats(@checked_angles)

// What's found when a crate is opened.
pub data Truth { answer: Size, contents: Contents, checked_angles: List<Direction> }

// Keeps making random crates until one passes the check. The answer is chosen only after that, so a
// player learns nothing about it from the fact that this crate was dealt.
pub fn deal(level: Level, edit rng: Rng) -> Crate {
  claim result.allowance == level.allowance and result.lineup.size == level.kinds * level.models
  claim result.jam is none

  // The answer is the last thing chosen, and it's chosen from the whole lineup.
  claim last Rng.below(_, choices) returned chosen
    and choices == result.lineup.size
    and chosen == result.answer

  loop {
    lineup = level.random_lineup(edit rng)
    packing = level.random_packing(lineup, edit rng)
    if angle_search.sample_for_lineup(lineup, packing, level.allowance, edit rng)
        is some(checked_angles) {
      answer = rng.below(lineup.size)
      return Crate { lineup, allowance: level.allowance, packing, answer, checked_angles }
    }
  }
}

// Deals what `deal` would, for a scanner that may be jammed. If the jam would leave that crate
// unsolvable, another is dealt by a generator of its own, so `rng` deals the same crates after it.
pub fn deal_with_jam(level: Level, jam: Direction?, seed: u32, edit rng: Rng) -> Crate {
  claim result.allowance == level.allowance and result.lineup.size == level.kinds * level.models
  claim result.jam == jam
  claim last deal(level: level) returned dealt
    and result == Crate {
      ..dealt,
      jam,
      checked_angles: result.checked_angles,
      is_replacement: result.is_replacement,
    }

  // It's called a replacement exactly when it isn't the first crate that was dealt.
  claim result.is_replacement == (deal.calls.size > 1)

  // Without a jam, it's an ordinary deal.
  claim if jam is none {
    deal.calls.size == 1 and last deal returned dealt and result == dealt
  }

  // With one, `with_angles_avoiding` alone decides whether the crate is replaced.
  claim if jam is not none {
    Crate.with_angles_avoiding.calls.size == 1
      and last Crate.with_angles_avoiding returned outcome
      and (outcome is none) == (deal.calls.size > 1)
  }

  // A spare is taken or passed over by its checked angles alone, and never by its answer. So the
  // player can be told that it's a replacement.
  claim if result.is_replacement {
    last deal returned taken and result.checked_angles == taken.checked_angles
  }

  claim before deal(_, _) {
    deal.calls.size < 2
      or (last deal returned passed and passed.checked_angles.any(angle => angle == jam))
  }

  crate = deal(level, edit rng)
  direction = jam else return crate
  if crate.with_angles_avoiding(direction) is some(kept) { return kept }

  // Any crate will do now, and dealing another is quicker than searching for new angles.
  var spares = random.stream(seed, 1 + Int(level))  // Stream 0 is the one that `rng` follows.
  loop {
    spare = deal(level, edit spares)
    if not spare.checked_angles.has(direction) {
      return Crate { ..spare, jam, is_replacement: true }
    }
  }
}

// Returns the same crate with this jam, and checked angles that avoid it. Returns none unless there
// would be such angles whichever item was the answer, or else being dealt this crate would be a
// hint.
fn Crate.with_angles_avoiding(self, jam: Direction) -> Crate? {
  require @jam is none

  claim if result is some(kept) {
    kept == Crate { ..self, jam, checked_angles: kept.checked_angles }
  }

  if not @checked_angles.has(jam) { return Crate { ..self, jam } }
  angles_by_item = try angle_search.try_all_for_each_item(@lineup, @packing, @allowance, jam)
  Crate { ..self, jam, checked_angles: angles_by_item[@answer] }
}

// Whether a crate is replaced says nothing of its answer.
pub proof fn replacing_ignores_the_answer(a: Crate, b: Crate, jam: Direction) {
  require a.jam is none and a == Crate { ..b, answer: a.answer }

  claim (a.with_angles_avoiding(jam) is none) == (b.with_angles_avoiding(jam) is none)
}

pub fn Crate.scan(self, direction: Direction) -> Scan {
  // What's scanned is what will be found.
  claim result == scan.measure(@open().contents, direction)

  scan.measure(@contents(), direction)
}

pub fn Crate.open(self) -> Truth {
  claim result.answer == @answer and result.checked_angles == @checked_angles
  claim result.contents == @lineup[result.answer].packed_in(@packing)

  Truth { answer: @answer, contents: @contents(), checked_angles: @checked_angles }
}

fn Crate.contents(self) -> Contents { @lineup[@answer].packed_in(@packing) }

// The check judged the very picture that a player gets by scanning this crate at those angles.
pub proof fn checked_angles_show_the_answer(crate: Crate, decoy: Size) {
  require decoy < crate.lineup.size and decoy != crate.answer

  claim fairness.visibly_separates(
    fairness.Sighting {
      item: crate.lineup[crate.answer],
      picture: picture.sharpened(crate.checked_angles.map(direction => crate.scan(direction))),
    },
    fairness.sighting(crate.lineup[decoy], crate.packing, crate.checked_angles),
  )
}
