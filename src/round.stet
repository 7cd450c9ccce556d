// One crate, from its first scan to its opening.
import ./beam { Direction }
import ./items { Item }
import ./picture { Picture }
import ./scan { Scan }
import ./sealed { Crate, Truth }

pub const points_for_naming = 100
pub const points_per_saved_scan = 25

pub type Round {
  crate: Crate,
  pub readonly scans: List<Scan>,
  pub readonly smeared: Picture,
  pub readonly sharpened: Picture,
  // The position in the lineup that the player named. The crate is sealed until there's one.
  pub readonly guess: Size?,
}
  // The pictures come from the scans taken, and from nothing else.
  claim @smeared == picture.smeared(@scans) and @sharpened == picture.sharpened(@scans)

  // The scans are true ones, of this crate.
  claim every taken in @scans { taken == @crate.scan(taken.direction) }

  // The power is never overdrawn, or spent twice on the same rays.
  claim @scans.size <= @crate.allowance
  claim every i in 0..@scans.size {
    every j in 0..i { @scans[i].direction != @scans[j].direction }
  }

  // No scan is ever taken along the jammed direction.
  claim every taken in @scans { taken.direction != @crate.jam }

pub type ScanOutcome = taken | jammed | repeated | out_of_power | already_open

pub fn Round.new(take crate: Crate) -> Round {
  claim result.crate == crate and result.scans.is_empty() and result.guess is none

  scans = List<Scan>()
  Round {
    crate,
    smeared: picture.smeared(scans),
    sharpened: picture.sharpened(scans),
    scans,
    guess: none,
  }
}

// The crate, for other modules' claims. No code can call this.
pub spec fn Round.dealt(self) -> Crate { @crate }

// Both crates are sealed, and they differ at most in the answer, the packing and the checked
// angles.
pub spec fn Round.differs_only_in_secrets(self, other: Round) -> Bool {
  @guess is none
    and identical(self, Round { ..other, crate: @crate })
    and @crate.lineup == other.crate.lineup
    and @crate.allowance == other.crate.allowance
    and @crate.jam == other.crate.jam
    and @crate.is_replacement == other.crate.is_replacement
}

pub fn Round.lineup(self) -> [Item] { @crate.lineup }

pub fn Round.jam(self) -> Direction? { @crate.jam }

pub fn Round.is_replacement(self) -> Bool { @crate.is_replacement }

pub fn Round.scans_left(self) -> Int { @crate.allowance - @scans.size }

pub fn Round.has_scanned(self, direction: Direction) -> Bool {
  @scans.any(taken => taken.direction == direction)
}

pub fn Round.take_scan(edit self, direction: Direction) -> ScanOutcome {
  // A new direction is never refused while the crate is sealed and there's power, unless it's
  // jammed.
  claim (result is :taken)
    == (@guess is none
      and direction != @crate.jam
      and (old @scans).size < @crate.allowance
      and every taken in old @scans { taken.direction != direction })
  claim @scans == if result is :taken { old @scans + [@crate.scan(direction)] } else { old @scans }
  claim @crate == old @crate and @guess == old @guess

  // The jam is given as the reason even when there's no power.
  claim (result is :jammed) == (@guess is none and direction == @crate.jam)

  if @guess is not none { return :already_open }
  if direction == @jam() { return :jammed }
  if @has_scanned(direction) { return :repeated }
  if @scans_left() == 0 { return :out_of_power }

  @scans.push(@crate.scan(direction))
  @smeared = picture.smeared(@scans)
  @sharpened = picture.sharpened(@scans)
  :taken
}

// Names an item, which opens the crate.
pub fn Round.name(edit self, pick: Size) {
  require pick < @crate.lineup.size

  // Only the first guess counts, and opening the crate doesn't touch up the pictures.
  claim @guess == ((old @guess) else pick)
  claim self == Round { ..old self, guess: @guess }

  if @guess is none { @guess = pick }
}

pub fn Round.truth(self) -> Truth? {
  claim if @guess is none { result is none } else { result == @crate.open() }

  if @guess is none { none } else { @crate.open() }
}

// What the right answer would score now.
pub fn Round.points_at_stake(self) -> Int {
  points_for_naming + points_per_saved_scan * @scans_left()
}

pub fn Round.points(self) -> Int {
  claim result
    == if @guess == @crate.open().answer { 100 + 25 * (@crate.allowance - @scans.size) } else { 0 }

  // Using up the power never makes a right answer worthless, and the score gives nothing away.
  claim if @guess == @crate.open().answer { result >= 100 }
  claim if @guess is none { result == 0 }

  truth = @truth() else return 0
  if @guess != truth.answer { return 0 }
  @points_at_stake()
}

// Nothing calls this. It proves that a player can follow the checked angles on any crate: no scan
// is refused, and the picture that comes of them is the one that the check judged.
pub fn checked_angles_can_be_played(crate: Crate) -> Bool {
  claim result

  angles = crate.open().checked_angles
  var round = Round.new(crate)
  for at, direction in angles {
    invariant round.crate == crate and round.guess is none
    invariant round.scans == angles[..at].map(done => crate.scan(done))

    if round.take_scan(direction) is not :taken { return false }
  }

  round.sharpened == picture.sharpened(angles.map(direction => crate.scan(direction)))
}
