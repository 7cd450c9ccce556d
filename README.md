# Scan the Sealed Crate

A terminal game, written in Stet. A sealed crate holds one thing from a lineup, and the scanner has power for only a few passes. Each scan measures how much material its rays crossed, and is smeared back across a picture that sharpens as angles accumulate. Name the right silhouette for 100 points, and 25 more for each unused scan. A shift has eight crates, from a kettle or an anchor to four near twins among scrap.

    stet build
    tmp/main              # a new shift
    tmp/main --seed 7     # the same crates every time
    tmp/main --jam 135    # with one direction jammed

It needs a terminal of at least 80 by 24, and looks best with 256 colors.

| Key | What it does |
|-|-|
| Left, Right | Swing the beam by 15° |
| Up, Down | Swing it by 90° |
| Space | Take a scan |
| f | Switch between the sharpened picture and the raw smear |
| 1 to 4, then Enter | Pick a silhouette, then name it and open the crate |
| c | Compare the pick with a rival on the light table. `c` or Escape brings the lineup back |
| Tab | At the table, go on to the next rival |
| x | At the table, strike out the rival. Picking it restores it |
| n | Go on to the next crate |
| ?, q | Show the help, quit |

## The light table
It shows the pick beside a rival. Cells that both fill are plain, and a cell that only one fills has the picture's shade at that place. So the real item tends to look whole, and the other to have parts missing. The table never gives a verdict, and costs nothing.

Below them, each direction is rated for how well it parts the pair. At 100% none of their differences cancel along the rays, and at 0% the two would give the same profile. Ratings ignore the packing, so a high one is no promise.

## The jam
`--jam DEGREES` is a handicap, which jams one direction for the whole shift. It takes a multiple of 15 from 0 to 165, with or without `--seed`. The beam still swings through that direction, but Space there, or on the opposite side, takes no scan and uses no power. The top line names it, and the light table marks it with `!`.

A seed deals the same crates with the same power as without the jam, so scores can be compared. The exception is a crate whose lineup has an item that couldn't be found without the jammed direction. That crate is replaced by another of its level, and the rest of the shift stays the same. Over 500 seeds, `--jam 90` replaced about one crate a shift, `--jam 0` one in 17 shifts, and the other jams hardly any.

## What's proved
- **The pictures.** A crate's two pictures are worked out from the scans taken and nothing else, and opening the crate doesn't change them. What the smear and the filter make of the scans is only tested.
- **The secret.** If two sealed crates differ only in the answer, the packing, the checked angles and the seed, and their scans agree, the crate's screen is drawn the same, with the lineup or the light table, at any size and with or without colors. The answer is the last thing that a deal draws, and is drawn from the whole lineup. The proof is about drawing one screen: that the keys and timers store nothing of the answer is only tested.
- **The scans.** Each scan is of the contents that the opened crate reports. Each ray gets just the cells that cast a shadow on it, and the rays add up to all of the material, with none lost or counted twice. Where the shadows fall is only tested.
- **The power.** A crate starts with the power that its level promises, which is never overdrawn or spent twice on one direction. A scan is taken along the beam, and a new direction is never refused while the crate is sealed and there's power, unless it's jammed.
- **The jam.** No scan is ever taken along the jammed direction, from either side. Trying changes nothing of the game, and the jam is given as the reason even when there's no power. Every crate of a shift has the same jam, and without one the deal is an ordinary deal. Whether a crate is replaced doesn't depend on its answer. That the other crates stay the same, that the screen shows the jam, and that a new shift keeps it are only tested.
- **The score.** The item that's named is the one that was picked. Only the first guess counts, and a crate is scored once. The right name adds 100 and 25 for each unused scan, and a miss adds 0.
- **The light table.** Opening it, closing it, Tab and striking out change only the rival, the strikes and the message. So they leave the power, the picture, the score and the pick alone. It's only open on a sealed crate, with two different candidates, and neither the pick nor the rival is ever struck out. Each new rival is the next that could be one, going round, and there's one whenever there can be. A strike hits only the rival, and a pick restores only itself. The next crate has the table shut and nothing struck out.
- **The ratings.** A direction is rated 0 exactly when the pair, each alone in a crate, would give the same profile. The other percentages, and that the screen lists the right pair's, are only tested.
- **The shift.** Only an open crate can be left. The next is dealt for the next level, sealed and unscanned, with two to four items in its lineup. After the eighth comes the report.

These proofs start at the actions in src/app.stet, and are about calls that return. Of those actions, only scanning, opening the crate and moving on change the game. Which key does which action is only tested.

A crate's answer is also a private field. package.stet lets only src/round.stet scan or open the crate, and keeps the modules that draw from scanning, naming or dealing on a copy of the game. src/view.stet is let off, since it handles the keys as well as choosing the screen.

## What's checked at run time
Before each deal, the game searches for angles within the allowance that visibly separate every item in the lineup from every other, and draws another crate if it finds none. If those angles include a jammed one, it searches every other choice, for each item in turn, and replaces the crate if some item has none. It's proved that:
- no crate skips this check.
- with a jam, the angles avoid it, and visibly separate the answer from every decoy.
- the check is exactly the rule in NOTES.md, with its patch of two by two and its three quarters of the disputed cells.
- a player can take every one of those angles, and taken in the order listed, they give the sharpened picture that the check judged.
- without colors, where two pixels share a character, a light one still looks solid and a dark one empty. That the check's shades get those tones is only tested.

It's only tested that another order gives the same picture, that a deal finishes, and that the jam's search misses no choice of angles. Of 24,000 deals, the slowest took under a quarter of a second. With a jam, the slowest of 48,000 took a second and a half, and 16 took over a second. Nothing checks that the rule's figures are what a person would call visible.

## What's only tested
- That every cell's shadow falls on the rays that cover it, in every direction.
- That the picture has streaks and ghosts, sharpens with more angles, and has the right scale, and that each shade is lighter than the one before.
- That a player who matches silhouettes to the picture, at the checked angles, finds the answer, and that without colors three quarters of the disputed cells still look right.
- The items' shapes, which the claims take as given, and that scrap keeps clear of them.
- What the screen shows. For all eight crates of a shift, at four sizes, the tests read back the picture, the profile's bars and their order, each silhouette with its label, and the opened crate with its packing and marks. They compare the screens without colors to those with them, character for character.
- That without colors, the opened crate's item, marks, scrap and straw each have their own character.
- What the light table shows. For all eight crates, at four sizes, the tests read back both silhouettes, with colors and without, the ratings with their bars, and the struck candidates in the lineup.
- Every rating of every pair of items, against a second way of working it out.
- That after random keys, the pair and the strikes are what a player's notes would say, and the scanner and the opened crate look as they would have without the table.
- That at each of the eight crates, games with different answers and the same scans look the same after every key, until the crate is opened.
- The options, the keys, the report, and that a seed deals the same crates however they're played.

## The code
| In src/ | What it has |
|-|-|
| grid, beam, scan | The crate's cells, the beam's angles, and measuring along rays |
| picture | The smear and the sharpening filter, which take only scans |
| drawings, items, levels | The objects, and each crate's lineup and packing |
| fairness, sealed | The check, and dealing a crate that keeps its answer private |
| detour | The search for angles that avoid a jam |
| round, shift | The rules of one crate, and of eight in a row |
| ratings, rivals | How well a direction parts two items, and which rival comes next |
| app, view, main | The interface's state, its keys, and starting it |
| layout, paint, pages and the other views | Drawing |
| game.tests, readback.tests | Helpers for tests, which play by the keys and read a screen back |
