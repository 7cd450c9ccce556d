// A whole game: one crate from each level, and the running score.
import random { Rng }
import ./beam { Direction }
import ./items { Item }
import ./levels { Level }
import ./round { Round, ScanOutcome }
import ./sealed

// How an opened crate went.
pub data Entry { level: Level, contents: Item, scans_used: Size, points: Int, is_replacement: Bool }

pub type Shift {
  pub readonly seed: u32,
  rng: Rng,
  pub readonly level: Level,
  pub readonly round: Round,
  pub readonly log: List<Entry>,
}
  // The power is what the level promises.
  claim @round.dealt().allowance == @level.allowance

  // The log has one entry for each crate that's been opened, in the order of the levels.
  claim @log.size == Int(@level) + if @round.guess is none { 0 } else { 1 }
  claim every at, entry in @log { Int(entry.level) == at }

// The same seed deals the same crates, however they're played.
pub fn Shift.new(seed: u32, jam: Direction? = none) -> Shift {
  claim result.seed == seed and result.level is :first_day and result.log.is_empty()
  claim result.round.guess is none and result.round.scans.is_empty() and result.score() == 0
  claim last sealed.deal_with_jam(level: :first_day) returned dealt
    and dealt == result.round.dealt()
  claim result.round.jam() == jam

  var rng = random.new(seed)
  round = Round.new(sealed.deal_with_jam(:first_day, jam, seed, edit rng))
  Shift { seed, rng, level: :first_day, round, log: [] }
}

// Returns the seed of a shift that's about to start.
pub fn fresh_seed() -> u32 { u32(Random.below(1_000_000)) }

// The seed and the generator count as secrets too, since the answer comes from them.
pub spec fn Shift.differs_only_in_secrets(self, other: Shift) -> Bool {
  @round.differs_only_in_secrets(other.round)
    and identical(self, Shift { ..other, seed: @seed, rng: @rng, round: @round })
}

pub fn Shift.score(self) -> Int { @log.sum(entry => entry.points) }

pub fn Shift.take_scan(edit self, direction: Direction) -> ScanOutcome {
  // A new direction is never refused while the crate is sealed and there's power, unless it's
  // jammed.
  claim (result is :taken)
    == ((old @round).guess is none
      and direction != (old @round).jam()
      and (old @round).scans.size < @level.allowance
      and every taken in (old @round).scans { taken.direction != direction })

  // The direction that's scanned is the one asked for, and a refusal is free.
  claim if result is :taken {
    @round.scans == (old @round).scans + [@round.dealt().scan(direction)]
  } else {
    @round.scans == (old @round).scans
  }

  claim @round.dealt() == (old @round).dealt() and @round.guess == (old @round).guess
  claim identical(self, Shift { ..old self, round: @round }) and @score() == (old self).score()

  @round.take_scan(direction)
}

// Names an item of the lineup, which opens the crate and scores it.
pub fn Shift.name(edit self, pick: Size) {
  require pick < @round.lineup().size

  // The item that's named is the one asked for, and only the first guess counts.
  claim @round.guess == ((old @round).guess else pick)
  claim @round.dealt() == (old @round).dealt() and @round.scans == (old @round).scans
  claim identical(self, Shift { ..old self, round: @round, log: @log })

  // The score rises only for the right name, and the log says what was really there.
  claim if (old @round).guess is none {
    answer = @round.dealt().open().answer
    saved = @level.allowance - @round.scans.size
    @score() == (old self).score() + (if pick == answer { 100 + 25 * saved } else { 0 })
      and @log[@log.size - 1].contents == @round.lineup()[answer]
      and @log[@log.size - 1].scans_used == @round.scans.size
      and @log[@log.size - 1].is_replacement == @round.dealt().is_replacement
  }

  // A crate is scored when it's opened, and never again.
  claim if (old @round).guess is none {
    @log.size == (old @log).size + 1
      and @log[..@log.size - 1] == old @log
      and @log[@log.size - 1].points == @round.points()
  } else {
    @log == old @log
  }

  if @round.guess is not none { return }

  @round.name(pick)
  truth = @round.truth() else panic("naming an item opens the crate")
  @log.push(Entry {
    level: @level,
    contents: @round.lineup()[truth.answer],
    scans_used: @round.scans.size,
    points: @round.points(),
    is_replacement: @round.is_replacement(),
  })
}

// Deals the next crate. Returns false if this one is still sealed, or was the last.
pub fn Shift.deal_next(edit self) -> Bool {
  claim result == ((old @round).guess is not none and (old @level) is not :last_call)
  claim @log == old @log and @score() == (old self).score() and @seed == old @seed
  claim @round.jam() == (old @round).jam()

  // The next crate is of the next level, sealed, and has all its power.
  claim if result {
    Int(@level) == Int(old @level) + 1
      and last sealed.deal_with_jam(level: @level) returned dealt
      and dealt == @round.dealt()
      and @round.guess is none
      and @round.scans.is_empty()
      and @round.scans_left() == @level.allowance
  } else {
    identical(self, old self)
  }

  if @round.guess is none { return false }
  @level = @level.next() else return false
  @round = Round.new(sealed.deal_with_jam(@level, @round.jam(), @seed, edit @rng))
  true
}
