// A whole game: one crate from each level, and the running score.
import random { Rng }
import ./beam { Direction }
import ./items { Item }
import ./levels { Level }
import ./round { Round, ScanOutcome }
import ./sealed

// How an opened crate went.
pub data Entry { level: Level, contents: Item, scans_used: Size, points: Int }

pub type Shift {
  pub readonly seed: u32,
  rng: Rng,
  pub readonly level: Level,
  pub readonly round: Round,
  pub readonly log: List<Entry>,
}

// The same seed deals the same crates, however they're played.
pub fn Shift.new(seed: u32) -> Shift {
  var rng = random.new(seed)
  round = Round.new(sealed.deal(:first_day, edit rng))
  Shift { seed, rng, level: :first_day, round, log: [] }
}

// Returns the seed of a shift that's about to start.
pub fn fresh_seed() -> u32 { u32(Random.below(1_000_000)) }

pub fn Shift.score(self) -> Int { @log.sum(entry => entry.points) }

pub fn Shift.take_scan(edit self, direction: Direction) -> ScanOutcome {
  @round.take_scan(direction)
}

// Names an item of the lineup, which opens the crate and scores it.
pub fn Shift.name(edit self, choice: Size) {
  require choice < @round.lineup().size

  // A crate is scored when it's opened, and never again.
  claim if (old @round).guess is none {
    @log.size == (old @log).size + 1
      and @log[..@log.size - 1] == old @log
      and @log[@log.size - 1].points == @round.points()
  } else {
    @log == old @log
  }

  if @round.guess is not none { return }

  @round.name(choice)
  truth = @round.truth() else panic("naming an item opens the crate")
  @log.push(Entry {
    level: @level,
    contents: @round.lineup()[truth.answer],
    scans_used: @round.scans.size,
    points: @round.points(),
  })
}

// Deals the next crate. Returns false if this one is still sealed, or was the last.
pub fn Shift.deal_next(edit self) -> Bool {
  claim @log == old @log

  if @round.guess is none { return false }
  @level = @level.next() else return false
  @round = Round.new(sealed.deal(@level, edit @rng))
  true
}
