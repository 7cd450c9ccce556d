// A sealed crate. The answer is private to this module, and only gets out by `scan` or `open`.
import random { Rng }
import ./beam { Direction }
import ./detour
import ./fairness
import ./grid { Contents }
import ./items { Item }
import ./levels { Allowance, Level }
import ./picture
import ./scan { Scan }

pub type Crate {
  pub readonly lineup: List<Item>,
  pub readonly allowance: Allowance,
  pub readonly jam: Direction? = none,  // The direction that it can't be scanned along.
  // Whether it stands in for one that the jam ruled out.
  pub readonly is_replacement: Bool = false,
  packing: Contents,
  answer: Size,  // A position in the lineup.
  plan: List<Direction>,
}
  claim @answer < @lineup.size and 2 <= @lineup.size <= 4

  // Every crate can be solved within its allowance, and without the jammed direction.
  claim @plan.size <= @allowance and fairness.shows_up(@lineup, @packing, @plan, @answer)
  claim every direction in @plan { direction != @jam }

  // Without a jam, the same angles would work whichever item was the answer.
  claim if @jam is none { fairness.is_fair(@lineup, @packing, @plan) }

  // Only a jam replaces a crate.
  claim if @is_replacement { @jam is not none }

  // A repeated scan is refused, so a plan that relied on one couldn't be followed.
  claim has_no_repeats(@plan)

pub spec fn has_no_repeats(plan: [Direction]) -> Bool {
  every i in 0..plan.size {
    every j in 0..i { plan[i] != plan[j] }
  }
}

// What's found when a crate is opened. `plan` has the angles that were checked before the deal.
pub data Truth { answer: Size, contents: Contents, plan: List<Direction> }

// After this many choices of angles, it's quicker to start again with another lineup and packing.
const plans_to_try = 24

// Keeps drawing crates until one passes the check. The answer is picked only after that, so a
// player learns nothing about it from the fact that this crate was dealt.
pub fn deal(level: Level, edit rng: Rng) -> Crate {
  claim result.allowance == level.allowance and result.lineup.size == level.kinds * level.models
  claim result.jam is none

  // The answer is the last thing drawn, and it's drawn from the whole lineup.
  claim last Rng.below(_, choices) returned drawn
    and choices == result.lineup.size
    and drawn == result.answer

  loop {
    lineup = level.draw_lineup(edit rng)
    packing = level.draw_packing(lineup, edit rng)
    if find_plan(lineup, packing, level.allowance, edit rng) is some(plan) {
      answer = rng.below(lineup.size)
      return Crate { lineup, allowance: level.allowance, packing, answer, plan }
    }
  }
}

// Deals what `deal` would, for a scanner that may be jammed. If the jam would leave that crate
// unsolvable, another is dealt by a generator of its own, so `rng` deals the same crates after it.
pub fn deal_with_jam(level: Level, jam: Direction?, seed: u32, edit rng: Rng) -> Crate {
  claim result.allowance == level.allowance and result.lineup.size == level.kinds * level.models
  claim result.jam == jam
  claim last deal(level: level) returned dealt
    and result == Crate { ..dealt, jam, plan: result.plan, is_replacement: result.is_replacement }

  // It's called a replacement exactly when it isn't the first crate that was dealt.
  claim result.is_replacement == (deal.calls.size > 1)

  // Without a jam, it's an ordinary deal.
  claim if jam is none {
    deal.calls.size == 1 and last deal returned dealt and result == dealt
  }

  // With one, `jammed` alone decides whether the crate is replaced.
  claim if jam is not none {
    Crate.jammed.calls.size == 1
      and last Crate.jammed returned outcome
      and (outcome is none) == (deal.calls.size > 1)
  }

  // A spare is taken or passed over by its checked angles alone, and never by its answer. So the
  // player can be told that it's a replacement.
  claim if result.is_replacement { last deal returned taken and result.plan == taken.plan }
  claim before deal(_, _) {
    deal.calls.size < 2 or (last deal returned passed and passed.plan.any(angle => angle == jam))
  }

  crate = deal(level, edit rng)
  direction = jam else return crate
  if crate.jammed(direction) is some(kept) { return kept }

  // Any crate will do now, and dealing another is quicker than searching for new angles.
  var spares = random.stream(seed, 1 + Int(level))  // Stream 0 is the one that `rng` follows.
  loop {
    spare = deal(level, edit spares)
    if not spare.plan.has(direction) { return Crate { ..spare, jam, is_replacement: true } }
  }
}

// Returns the same crate, with checked angles that avoid the jam. Returns none unless there would
// be such angles whichever item was the answer, or else being dealt this crate would be a hint.
fn Crate.jammed(self, jam: Direction) -> Crate? {
  require @jam is none

  claim if result is some(kept) { kept == Crate { ..self, jam, plan: kept.plan } }

  if not @plan.has(jam) { return Crate { ..self, jam } }
  plans = try detour.find_plans(@lineup, @packing, @allowance, jam)
  Crate { ..self, jam, plan: plans[@answer] }
}

// Whether a crate is replaced says nothing of its answer.
pub proof fn replacing_ignores_the_answer(a: Crate, b: Crate, jam: Direction) {
  require a.jam is none and a == Crate { ..b, answer: a.answer }

  claim (a.jammed(jam) is none) == (b.jammed(jam) is none)
}

fn find_plan(
  lineup: [Item],
  packing: Contents,
  allowance: Allowance,
  edit rng: Rng,
) -> List<Direction>? {
  claim if result is some(plan) {
    plan.size <= allowance and has_no_repeats(plan) and fairness.is_fair(lineup, packing, plan)
  }

  for _ in 0..plans_to_try {
    plan = draw_plan(allowance, edit rng)
    if fairness.is_fair(lineup, packing, plan) { return plan }
  }

  none
}

// Picks a direction from each of `count` sectors, since angles that are spread out show the most.
fn draw_plan(count: Allowance, edit rng: Rng) -> List<Direction> {
  claim result.size == count and has_no_repeats(result)

  start = rng.below(beam.direction_count)
  var plan = List<Direction>()
  for sector in 0..count {
    first = sector * beam.direction_count / count
    end = (sector + 1) * beam.direction_count / count
    plan.push((start + rng.between(first, end - 1)) % beam.direction_count)
  }

  plan.sorted()
}

pub fn Crate.scan(self, direction: Direction) -> Scan {
  // What's scanned is what will be found.
  claim result == scan.measure(@open().contents, direction)

  scan.measure(@contents(), direction)
}

pub fn Crate.open(self) -> Truth {
  claim result.answer == @answer and result.plan == @plan
  claim result.contents == @lineup[result.answer].packed_in(@packing)

  Truth { answer: @answer, contents: @contents(), plan: @plan }
}

fn Crate.contents(self) -> Contents { @lineup[@answer].packed_in(@packing) }

// The check judged the very picture that a player gets by scanning this crate at those angles.
pub proof fn checked_angles_show_the_answer(crate: Crate, decoy: Size) {
  require decoy < crate.lineup.size and decoy != crate.answer

  claim fairness.visibly_separates(
    fairness.Sighting {
      item: crate.lineup[crate.answer],
      picture: picture.sharpened(crate.plan.map(direction => crate.scan(direction))),
    },
    fairness.sighting(crate.lineup[decoy], crate.packing, crate.plan),
  )
}
