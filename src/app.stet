// The state of the interface, and what the player can do to it.
import ./beam { Position }
import ./grid
import ./picture { Picture }
import ./rivals
import ./round { ScanOutcome }
import ./scan
import ./shift { Shift }

pub type Page = crate | help | report

// What came of asking for a scan, or why the light table stayed shut.
pub type KeyOutcome = scan(ScanOutcome) | no_pick | no_rival

// A new scan is wiped across the picture a few rays at a time. `before` is what it's replacing.
data Sweep { before: Picture, direction: beam.Direction, rays_done: Int = 0 }

const rays_per_step = 2

pub type App {
  pub readonly shift: Shift,
  pub readonly page: Page = :crate,
  pub readonly position: Position = 0,
  pub readonly is_aiming: Bool = true,
  pub readonly is_filter_on: Bool = true,
  // The position in the lineup that Enter would name.
  pub readonly pick: Size? = none,
  // The position that the pick is compared with. The light table is open while there's one.
  pub readonly rival: Size? = none,
  // The positions that the player has struck out.
  pub readonly struck: Set<Size> = Set(),
  // What came of the last key, if there's something to tell.
  pub readonly key_outcome: KeyOutcome? = none,
  sweep: Sweep? = none,
}
  // Enter never names something that isn't in the lineup.
  claim if @pick is some(pick) { pick < @shift.round.lineup().size }

  // The light table is only open on a sealed crate, and compares the pick with another candidate.
  claim if @rival is some(rival) {
    @shift.round.guess is none
      and rival < @shift.round.lineup().size
      and @pick is some(pick)
      and pick != rival
  }

  // Neither the pick nor its rival is ever struck out.
  claim if @pick is some(pick) { not @struck.has(pick) }
  claim if @rival is some(rival) { not @struck.has(rival) }

pub fn App.new(seed: u32, jam: beam.Direction? = none) -> App {
  claim last Shift.new(from, _) returned started
    and from == seed
    and identical(started, result.shift)
  claim result.shift.round.jam() == jam

  App { shift: Shift.new(seed, jam) }
}

pub spec fn App.differs_only_in_secrets(self, other: App) -> Bool {
  @shift.differs_only_in_secrets(other.shift) and identical(self, App { ..other, shift: @shift })
}

pub fn App.is_crate_open(self) -> Bool { @shift.round.guess is not none }

pub fn App.is_table_open(self) -> Bool { @pair_on_table() is not none }

// Returns the pick and the rival, or none while the light table is shut.
pub fn App.pair_on_table(self) -> (Size, Size)? { (try @pick, try @rival) }

pub fn App.swing(edit self, steps: i8) {
  // Only scanning, opening the crate and moving on change the game. Every other action claims this.
  claim identical(@shift, old @shift)

  @position = beam.swing(@position, steps)
  @is_aiming = true
  @key_outcome = none
}

pub fn App.stop_aiming(edit self) {
  claim identical(@shift, old @shift)

  @is_aiming = false
}

pub fn App.take_scan(edit self) {
  // The scan is along the beam, and is only refused for the jam, a repeat, no power or an open
  // crate.
  spec was = (old @shift).round
  spec along = beam.direction(old @position)
  claim if was.guess is none
      and was.scans_left() > 0
      and along != was.jam()
      and not was.has_scanned(along) {
    @shift.round.scans == was.scans + [was.dealt().scan(along)]
  } else {
    @shift.round.scans == was.scans
  }

  claim @shift.round.guess == was.guess and @position == old @position
  claim @shift.round.dealt() == was.dealt() and @shift.log == (old @shift).log

  // Trying the jammed direction costs nothing, from either side, and the player is told why.
  claim if was.jam() is some(jam) and beam.degrees(old @position) % 180 == 15 * jam {
    identical(@shift, old @shift) and if was.guess is none { @key_outcome == :scan(:jammed) }
  }

  (before, direction) = (@picture(), beam.direction(@position))
  @key_outcome = :scan(@shift.take_scan(direction))
  @is_aiming = false
  if @key_outcome == :scan(:taken) { @sweep = Sweep { before, direction } }
}

pub fn App.is_sweeping(self) -> Bool { @sweep is not none }

pub fn App.advance_sweep(edit self) {
  claim identical(@shift, old @shift)

  edit sweep = @sweep else return
  sweep.rays_done += rays_per_step
  if sweep.rays_done >= scan.ray_count { @sweep = none }
}

// Returns how many rays of this direction's scan have been drawn so far.
pub fn App.rays_shown(self, direction: beam.Direction) -> Int {
  if @sweep is some(sweep) and sweep.direction == direction {
    sweep.rays_done
  } else {
    scan.ray_count
  }
}

// A number that isn't in the lineup is ignored. Picking the rival swaps the two, and picking a
// candidate that's struck out restores it.
pub fn App.set_pick(edit self, pick: Size) {
  claim @pick == if pick < @shift.round.lineup().size { pick } else { old @pick }
  claim @rival == if old @rival == pick { old @pick } else { old @rival }
  claim every at in 0..@shift.round.lineup().size {
    @struck.has(at) == ((old @struck).has(at) and at != pick)
  }

  claim identical(@shift, old @shift)

  if pick >= @shift.round.lineup().size { return }

  if @rival == pick { @rival = @pick }
  @pick = pick
  _ = @struck.swap_remove(pick)
  @key_outcome = none
}

// Whether nothing has changed but the rival, the strikes and the key's outcome. So the power, the
// picture, the score, the beam and the pick are as they were.
spec fn App.has_only_compared_since(self, before: App) -> Bool {
  identical(self, App { ..before, rival: @rival, struck: @struck, key_outcome: @key_outcome })
}

// Whether the rival is the next candidate after this one, or there's no rival and none is left.
spec fn App.has_next_rival_after(self, candidate: Size) -> Bool {
  count = @shift.round.lineup().size
  candidate < count
    and @pick is some(pick)
    and @rival == rivals.next(count, candidate, pick, @struck)
}

// Returns the next candidate after this one that the pick can be compared with.
fn App.rival_after(self, candidate: Size) -> Size? {
  rivals.next(@shift.round.lineup().size, candidate, try @pick, @struck)
}

pub fn App.open_table(edit self) {
  require not @is_crate_open()

  claim @has_only_compared_since(old self) and @struck == old @struck
  claim if @pick is some(pick) { @has_next_rival_after(pick) } else { @rival is none }

  pick = @pick else {
    @key_outcome = :no_pick
    return
  }

  @rival = @rival_after(pick)
  @key_outcome = if @rival is none { :no_rival } else { none }
}

pub fn App.close_table(edit self) {
  claim @has_only_compared_since(old self) and @struck == old @struck and @rival is none

  @rival = none
  @key_outcome = none
}

// Does nothing while the table is shut.
pub fn App.next_rival(edit self) {
  claim @has_only_compared_since(old self) and @struck == old @struck
  claim if (old @rival) is some(rival) {
    @has_next_rival_after(rival)
  } else {
    identical(self, old self)
  }

  (_, rival) = @pair_on_table() else return
  @rival = @rival_after(rival)
  @key_outcome = none
}

// Strikes out the rival and moves on, which shuts the table if no rival is left. Does nothing while
// the table is shut.
pub fn App.strike_rival(edit self) {
  claim @has_only_compared_since(old self)
  claim if (old @rival) is some(rival) {
    @has_next_rival_after(rival) and every at in 0..@shift.round.lineup().size {
      @struck.has(at) == ((old @struck).has(at) or at == rival)
    }
  } else {
    identical(self, old self)
  }

  (_, rival) = @pair_on_table() else return
  @rival = none  // The rival is never struck out, even while the next is being found.
  @struck.add(rival)
  @rival = @rival_after(rival)
  @key_outcome = none
}

pub fn App.open_crate(edit self) {
  // What's named is what was picked. With no pick, the crate stays sealed.
  claim @shift.round.guess == ((old @shift).round.guess else old @pick)
  claim @shift.round.scans == (old @shift).round.scans

  // It's the same crate, and the score rises by what the crate is now worth.
  claim @shift.round.dealt() == (old @shift).round.dealt()
  claim @shift.score() - (old @shift).score() == @shift.round.points() - (old @shift).round.points()

  pick = @pick else return
  @rival = none
  @shift.name(pick)
  @sweep = none
}

// Moves on from an open crate to the next one, or after the last to the report.
pub fn App.move_on(edit self) {
  require @is_crate_open()

  claim @shift.log == (old @shift).log and @shift.round.jam() == (old @shift).round.jam()
  claim if (old @shift).level is :last_call {
    @page is :report
  } else {
    Int(@shift.level) == Int((old @shift).level) + 1
      and @page is :crate
      and @pick is none
      and @rival is none
      and @struck.is_empty()
      and @shift.round.guess is none
      and @shift.round.scans.is_empty()
  }

  if @shift.deal_next() {
    self = App { shift: @shift, is_filter_on: @is_filter_on }
  } else {
    @page = :report
  }
}

pub fn App.show_help(edit self) {
  claim identical(@shift, old @shift)

  @page = :help
}

pub fn App.close_help(edit self) {
  claim identical(@shift, old @shift)

  @page = :crate
}

pub fn App.toggle_filter(edit self) {
  claim identical(@shift, old @shift)

  @is_filter_on = not @is_filter_on
  @sweep = none
}

pub fn App.picture(self) -> Picture {
  // Once a scan has been wiped in, the picture is that of the scans taken.
  spec scans = @shift.round.scans
  claim if not @is_sweeping() {
    result == if @is_filter_on { picture.sharpened(scans) } else { picture.smeared(scans) }
  }

  latest = if @is_filter_on { @shift.round.sharpened } else { @shift.round.smeared }
  sweep = @sweep else return latest
  List.filled_by(grid.cell_count, cell => {
    is_swept = scan.shadow(sweep.direction, cell).first_ray < sweep.rays_done
    if is_swept { latest[cell] } else { sweep.before[cell] }
  })
}
