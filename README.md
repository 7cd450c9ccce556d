# Scan the Sealed Crate

This is a terminal game about seeing inside something without opening it, as a CT scanner does. A sealed crate holds one item from a lineup, and your scanner has power for only a few scans. Each scan measures how much material its rays crossed, and is smeared back across a picture that sharpens as you add angles. You choose the angles, and then name the item from the picture.

## Build it and play
The game is written in Stet. It needs a terminal of at least 80 by 24, and looks best with 256 colors.

    stet build
    tmp/main --seed 7

A seed deals the same crates every time, however you play them. Leave it out to get new ones. Seed 7's first crate holds either `[1] kettle Mk 4` or `[2] anchor Mk 3`, and you can play it like this:

1. Press Space to scan from above. The screen says "Pick by number for 150 points, or spend 25 on another scan."
2. Press Up and then Space to scan from the side. The message now offers 125 points.
3. Press `1` to pick the kettle. The screen says "Enter names the kettle Mk 4 and opens the crate, for 125 points."
4. Press Enter. The crate opens beside your picture, and the screen says "Right! 125 points, with 1 scan to spare."

The right name scores 100 points, and 25 more for each unused scan. A miss scores nothing, but you play on. The opened crate then marks where your pick differs from the truth, and lists its *checked angles*, which are angles that would have solved it.

A shift has eight crates, and ends with a report that says how to replay it. The first crate is a kettle or an anchor, with three scans. The last is one of four near twins among scrap, with six. Opposite sides of a crate give the same rays, so they count as one direction, which you can scan only once.

| Key | What it does |
|-|-|
| Left, Right | Swing the beam by 15°. |
| Up, Down | Swing it by 90°. |
| Space | Take a scan. |
| f | Switch the filter, which chooses between the sharpened picture and the raw smear. |
| 1 to 4 | Pick a candidate from the lineup. |
| Enter | Name your pick and open the crate. On the report, start a new shift. |
| c | Compare your pick with a rival on the light table. `c` or Escape brings the lineup back. |
| Tab | At the table, go on to the next rival. |
| x | At the table, strike out the rival. Picking it restores it. |
| n | Go on from an open crate. |
| ? | Show the help. `?` or Escape closes it. |
| q | Quit. |

A line feed counts as Enter. Ctrl-J sends one, and so does the keypad's Enter inside tmux.

### The light table
The light table shows your pick beside a rival. Cells that both fill are plain gray, and a cell that only one fills has the picture's shade at that place. So the real item tends to look whole, and the other to have parts missing. The table never gives a verdict.

Below them, each direction is rated for how well it parts the pair. At 100% none of their differences cancel along the rays, and at 0% they all do. Ratings ignore the packing, so a high one is no promise.

### The jam
For a handicap, `tmp/main --jam 135` jams that direction for the whole shift. The option takes a multiple of 15 from 0 to 165, with or without `--seed`. The beam still swings through the jammed direction, but you can't scan there. The top line names it, and the light table marks it with `!`.

A seed deals the same crates, with the same power and scoring, as it does without the jam. The exception is a crate whose lineup has an item that couldn't be found without the jammed direction. That crate is replaced by another of its level. A replacement says so when it arrives, and the report marks its row with `*`, so you can compare the other rows with a shift that has no jam. Over 500 seeds, `--jam 90` replaced about one crate a shift, `--jam 0` one in 17 shifts, and the other jams hardly any.

## What's checked on every deal
Before it deals a crate, the game looks for one choice of angles, within your power, that visibly separates every candidate from every other. If it finds none, it tries another crate. Only then does it choose the answer.

If those angles include the jammed one, it looks for new ones for each candidate in turn. So with a jam, the checked angles may depend on which candidate is inside.

## What's proved
`stet prove --thorough` proves these, for every seed and jam.

- **The check.** No crate is dealt without passing it. A crate's checked angles are within your power, avoid the jam, and visibly separate the answer from every decoy, by exactly the rule in NOTES.md. Without a jam, they would work whichever candidate was inside. You can scan at all of them, and in the order listed they give the very picture that the check judged.
- **The pictures.** The raw smear and the sharpened picture are worked out from your scans and nothing else. Opening the crate doesn't change them.
- **The secret.** Two games that differ only in the seed and in what's hidden in a sealed crate are drawn alike, so long as their scans agree. That holds with the lineup or the light table, at any size, and with or without colors.
- **The scans.** A scan measures the same contents that you find on opening the crate. Its rays add up to all of the material, with none lost or counted twice.
- **The power.** A crate starts with the power that its level promises. You can't overdraw it, or pay twice for one direction. While the crate is sealed and there's power, you can always scan along the beam, unless that direction is jammed or already scanned.
- **The jam.** No scan is ever taken along the jammed direction, from either side, at any crate of the shift. Trying costs nothing, and the jam is given as the reason even when there's no power.
- **Replacements.** Whether a crate is replaced doesn't depend on its answer, and without a jam none is. Nor is its replacement chosen by the answer. A crate is recorded as a replacement exactly when the jam replaced it.
- **The score.** Opening the crate names your pick, and adds exactly the points that are given above. Only the first guess counts, and a crate is scored once.
- **The light table.** Comparing and striking out never change your power, picture, score or pick. The table is only open on a sealed crate, with two different candidates, neither of them struck out. Each new rival is the next in the lineup, going round, past your pick and anything struck out. A strike hits only the rival, and a pick restores only itself.
- **The ratings.** A direction is rated 0 exactly when the pair, each alone in a crate, would give the same profile.
- **The shift.** Nothing but scanning, opening the crate and moving on changes a shift's scans, score or crate. You can only move on from an open crate. The next is of the next level, sealed and unscanned, with two to four candidates, the table shut and nothing struck out. After the eighth comes the report.
- **Shading.** Without colors, the shading character that two cells share keeps a light one looking solid and a dark one empty.

## What's only tested
Nothing else is proved. `stet test --thorough --scripts` runs the tests, which are all that stands behind these.

- **The keys and the screen.** Each key and option does what this page and NOTES.md say, and nothing more. The screen shows the right picture, numbers and messages, including what it says of a replacement. Tests play whole shifts and random keys, and read the screen back at several sizes, with colors and without.
- **The secret, over time.** Earlier keys and timers leave no trace of the answer.
- **The odds.** Each candidate is as likely to be the answer as any other. Tests check that only roughly, and for a replacement only that either item can be the answer at the first crate.
- **The geometry.** Each cell counts toward the rays that cross it, the items have the right shapes, and scrap keeps clear of them. Ratings other than 0 are right.
- **How the picture looks.** It has streaks and ghosts, sharpens with more angles, has the right scale, and is the same for any order of scans. Each shade is lighter than the one before, and those that the check calls solid and empty count as light and dark without colors.
- **That the check is enough.** A simulated player who matches silhouettes to the picture, at the checked angles, finds the answer. Nothing checks that a person would.
- **Seeds and jams.** A seed's crates don't depend on how they're played, and a jam changes only those that it replaces. The jam's search misses no choice of angles.
- **Crashes and hangs.** The proofs don't rule them out, or show that a deal finishes. Of 24,000 deals, the slowest took under a quarter of a second. With a jam, the slowest of 48,000 took a second and a half, and 16 took over a second.

## The code
SPEC.md is the owner's brief, and NOTES.md has the rules that a change must keep.

| In src/ | What it has |
|-|-|
| grid, beam, scan | The crate's cells, the beam's angles, and measuring along rays |
| picture | The smear and the sharpening filter, which take only scans |
| drawings, items, levels | The objects, and each crate's lineup and packing |
| fairness | The check of whether some angles solve a crate |
| angle_search | The two searches for such angles, one for a deal and one for a jam |
| sealed | Dealing a crate, and keeping its answer private |
| round, shift | The rules of one crate, and of eight in a row |
| ratings, rivals | How well a direction parts two items, and which rival comes next |
| app, view, main | The interface's state, its keys, and starting it |
| crate_view | The main screen, with its header and messages |
| scanner_view, lineup_view, table_view, truth_view | That screen's picture and profile, lineup, light table and opened crate |
| pages | The help and the report |
| layout, paint | Where things go, and drawing them with or without colors |
| jam.tests, light_table.tests | Tests that play those two features, which span several modules |
| game.tests, readback.tests | Helpers for tests, which play by the keys and read a screen back |

A module's own tests are in the .tests file of the same name, or at the end of the module. test/run.stet plays whole shifts in the built program.
