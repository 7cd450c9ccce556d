# Scan the Sealed Crate

A terminal game, written in Stet. A sealed crate holds one thing from a lineup, and the scanner has power for only a few passes. Each scan measures how much material its rays crossed, and is smeared back across a picture that sharpens as angles accumulate. Name the right silhouette for 100 points, and 25 more for each unused scan. A shift has eight crates, from a kettle or an anchor to four near twins among scrap.

    stet build
    tmp/main              # a new shift
    tmp/main --seed 7     # the same crates every time
    tmp/main --jam 135    # with one direction jammed

It needs a terminal of at least 80 by 24, and looks best with 256 colors.

| Key | What it does |
|-|-|
| Left, Right | Swing the beam by 15° |
| Up, Down | Swing it by 90° |
| Space | Take a scan |
| f | Switch between the sharpened picture and the raw smear |
| 1 to 4, then Enter | Pick a silhouette, then name it and open the crate |
| c | Compare the pick with a rival on the light table. `c` or Escape brings the lineup back |
| Tab | At the table, go on to the next rival |
| x | At the table, strike out the rival. Picking it restores it |
| n | Go on to the next crate |
| ?, q | Show the help, quit |

A line feed counts as Enter. Ctrl-J sends one, and so does the keypad's Enter inside tmux.

## The light table
It shows the pick beside a rival. Cells that both fill are plain, and a cell that only one fills has the picture's shade at that place. So the real item tends to look whole, and the other to have parts missing. The table never gives a verdict, and costs nothing.

Below them, each direction is rated for how well it parts the pair. At 100% none of their differences cancel along the rays, and at 0% the two would give the same profile. Ratings ignore the packing, so a high one is no promise.

## The jam
`--jam DEGREES` is a handicap, which jams one direction for the whole shift. It takes a multiple of 15 from 0 to 165, with or without `--seed`. The beam still swings through that direction, but Space there, or on the opposite side, takes no scan and uses no power. The top line names it, and the light table marks it with `!`.

A seed deals the same crates with the same power as without the jam, so scores can be compared. The exception is a crate whose lineup has an item that couldn't be found without the jammed direction. That crate is replaced by another of its level, and the rest of the shift stays the same. Over 500 seeds, `--jam 90` replaced about one crate a shift, `--jam 0` one in 17 shifts, and the other jams hardly any.

A replacement says so when it arrives, and the report marks its row with `*`. The other rows still compare with a shift that has no jam.

## What's proved
- **The pictures.** The raw smear and the sharpened picture are worked out from your scans and nothing else. Opening the crate doesn't change them.
- **The secret.** A sealed crate's screen shows nothing of the answer or the packing but what your scans measured. That holds with the lineup or the light table, at any size, and with or without colors. The screen does say whether the crate is a replacement, which "The jam" covers below. The proof covers the drawing. That earlier keys and timers leave no trace of the answer is only tested.
- **The scans.** A scan measures the same contents that you find on opening the crate. Its rays add up to all of the material, with none lost or counted twice. Which rays cross which cells is only tested.
- **The power.** A crate starts with the power that its level promises. You can't overdraw it, or pay twice for one direction. While the crate is sealed and there's power, you can always scan along the beam, unless that direction is jammed or already scanned.
- **The jam.** No scan is ever taken along the jammed direction, from either side. Trying costs nothing, and the jam is given as the reason even when there's no power. The jam lasts the whole shift. Whether a crate is replaced doesn't depend on its answer, and without a jam none is. Nor is its replacement chosen by the answer. A crate is recorded as a replacement exactly when the jam replaced it, and opening it copies that to the shift's log. That the notice and the report show this, that the other crates stay the same, and that a new shift keeps the jam, are only tested.
- **The score.** Opening the crate names your pick. Only the first guess counts, and a crate is scored once. The right name adds 100, and 25 for each unused scan. A miss adds 0.
- **The light table.** Comparing and striking out never change your power, picture, score or pick. The table is only open on a sealed crate, with two different candidates, neither of them struck out. Each new rival is the next in the lineup, going round, past your pick and anything struck out. A strike hits only the rival, and a pick restores only itself.
- **The ratings.** A direction is rated 0 exactly when the pair, each alone in a crate, would give the same profile. The other percentages are only tested.
- **The shift.** Only scanning, opening the crate and moving on change your scans, your score or the crate. You can only move on from an open crate. The next is of the next level, sealed and unscanned, with two to four candidates, the table shut and nothing struck out. After the eighth comes the report.

The proofs leave these out:
- **The keys and the screen.** It's only tested that each key and option does the right thing, and that the screen shows the right picture, numbers and messages. So is the rule that swinging, scanning, the filter and the help leave your pick and strikes alone.
- **The odds.** The answer is drawn from the whole lineup, after the crate has passed the check below. But it isn't proved that each candidate is equally likely. Tests check that roughly. For a replacement, they only check that either item can be the answer at the first crate.
- **Crashes and hangs.** The proofs don't rule them out.

The compiler also keeps the drawing code away from the answer. By the limits in package.stet, that code can't scan or open a crate, or play on a copy of the game. The exception is src/view.stet, which handles the keys as well as choosing the screen.

## What's checked at run time
Before it deals a crate, the game looks for one choice of angles, within your power, that visibly separates every candidate from every other. If it finds none, it draws another crate. If those angles include the jammed one, it looks for new ones for each candidate in turn, and replaces the crate if some candidate has none. So with a jam, the angles that work may depend on which candidate is inside.

It's proved that:
- every crate has angles within your power, none of them jammed, that visibly separate the answer from every decoy. Without a jam, the same angles would work whichever candidate was inside.
- "visibly separates" is exactly the rule in NOTES.md. Nothing checks that a person would call that visible.
- you can scan at all of those angles. In the order listed, they give the very picture that the check judged, which is the sharpened one.
- without colors, the character that's chosen for two cells keeps a light one looking solid and a dark one empty. That the check's shades count as light and dark there is only tested.

It's only tested that another order of scans gives the same picture, that a deal finishes, and that the jam's search misses no choice of angles. Of 24,000 deals, the slowest took under a quarter of a second. With a jam, the slowest of 48,000 took a second and a half, and 16 took over a second.

## What's only tested
- That each cell counts toward the rays that cross it, in every direction.
- That the picture has streaks and ghosts, sharpens with more angles, and has the right scale, and that each shade is lighter than the one before.
- That a player who matches silhouettes to the picture, at the checked angles, finds the answer, and that without colors three quarters of the disputed cells still look right.
- The items' shapes, which the claims take as given, and that scrap keeps clear of them.
- What the screen shows. For all eight crates of a shift, at four sizes, the tests read back the picture, the profile's bars and their order, each silhouette with its label, and the opened crate with its packing and marks. They compare the screens without colors to those with them, character for character.
- That without colors, the opened crate's item, marks, scrap and straw each have their own character.
- What the light table shows. For all eight crates, at four sizes, the tests read back both silhouettes, with colors and without, the ratings with their bars, and the struck candidates in the lineup.
- Every rating of every pair of items, against a second way of working it out.
- That after random keys, the pair and the strikes are what a player's notes would say, and the scanner and the opened crate look as they would have without the table.
- That at each of the eight crates, games with different answers and the same scans look the same after every key, until the crate is opened.
- That with random seeds and jams, the notice and the report's mark go to exactly the crates that differ from those without the jam, and the columns stay lined up.
- That a line feed does what Enter does, on every kind of screen and after random keys.
- The options, the keys, the report, and that a seed deals the same crates however they're played.

## The code
| In src/ | What it has |
|-|-|
| grid, beam, scan | The crate's cells, the beam's angles, and measuring along rays |
| picture | The smear and the sharpening filter, which take only scans |
| drawings, items, levels | The objects, and each crate's lineup and packing |
| fairness, sealed | The check, and dealing a crate that keeps its answer private |
| detour | The search for angles that avoid a jam |
| round, shift | The rules of one crate, and of eight in a row |
| ratings, rivals | How well a direction parts two items, and which rival comes next |
| app, view, main | The interface's state, its keys, and starting it |
| layout, paint, pages and the other views | Drawing |
| replacement.tests | Tests of what the player is told when the jam replaces a crate |
| game.tests, readback.tests | Helpers for tests, which play by the keys and read a screen back |
