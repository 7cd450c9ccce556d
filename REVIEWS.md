# Reviews

## 2027-01-06, of 9ec3917
**No bug found.**

### What was tried
- 42 whole shifts of random keys in the built program, with and without a jam, from 80 by 24 up to about 260 by 80, with resizes, the help and doubled keys along the way. The power, picture, pick, strikes, ratings, opened crate and score all matched a separate model. Screens without colors were only looked over by eye.
- 300 seeds, dealt with each jam and with none. The checked angles always fit the power and avoid the jam, and the replacement rates are as README.md says. For 600 of those crates, the model agreed that three quarters of the disputed cells look right. The slowest deal took about a second.
- The answers of 3,000 unjammed shifts, and of the 338 replacement crates in those 300 seeds. No place in the lineup is clearly favored.
- Odd values of `--jam` and `--seed`, no terminal, 13 settings of TERM and the color variables, sizes from 0 by 0 to 1000 by 300, a paste, broken key sequences, 300 keys at once, keys typed during a slow deal, Ctrl-Z, signals and a closed terminal.

### For the owner to decide
Both are deliberate, and NOTES.md has their rules.
1. **A jam can swap a crate without telling the player.** The ticket asks for the same crates, so that scores compare. But `--seed 4` starts with kettle Mk 2 and anchor Mk 4, and `--seed 4 --jam 90` with kettle Mk 2 and anchor Mk 1. No screen says so, and nor does `--help`. With `--jam 90`, 216 of 300 shifts had a swap. "Unsolvable" is by the check's strict rule: that kettle has 186 cells and that anchor 116, so their profiles still differ plainly. Should such a crate be kept, or the swap be shown?
2. **With `--jam 90`, the angles that solve a crate can depend on its hidden answer.** In seeds 0 to 99, 50 of the 800 crates had no one choice of angles that passes the check for the whole lineup, as every unjammed crate has. At crate 6 of `--seed 15 --jam 90`, just one of the 1,023 possible choices passes for the real answer: 0° 30° 75° 105° 135°. That meets SPEC.md, but the help's "Every crate can be solved" then takes luck. Is that too hard, even for a handicap?

## 2027-01-06, a second review, of cb23293
**No bug found.** This one looked where the first didn't.

### What was tried
- Screens without colors, against a separate model: 20 shifts in the built program, at ten sizes, half of them with `--jam 90`. Each crate was scanned at its checked angles, in a random order and from either side. The sharpened picture, raw smear, profile, light table's pair, opened crate, listed angles and score all matched.
- The jam's search, against a separate search of every choice of angles, for 60 crates without straw whose checked angles included 90°. It agreed on the 46 that were kept and the 14 that were replaced.
- Hints at the answer, in 1,500 new seeds: the lineup, the last crate's answer and the neighboring seed's. None showed. Nor did a bias in the 821 replacement crates of 750 seeds with `--jam 90`.
- The model's rays, against finely sampled geometry. For 200 crates, every ray was within 5% of its profile's peak. Every pair's ratings were within 2 points, with the same blind directions. In the program, the lamp stands at the right angle in all 24 positions, at three sizes.
- The help, the filter, a resize, a screen that's too small, Ctrl-L and mouse clicks, each while a scan was being wiped in. The screen always settled to the same thing.
- An arrow held for five seconds at the light table, at up to 480 by 135, with no lag. An idle game uses no processor time.
- Three shifts in a row, starting from the largest seed, with and without a jam. Each report's line replayed its shift.
- The ticket's cases 1 to 5, a game inside tmux in the C locale, which left the terminal as it was, and piped input or output, which is refused.

### For the owner to decide
The two questions above still stand. One small thing is new:
1. **Inside tmux, the keypad's Enter does nothing.** With `--seed 7`, press `1` and then that key (`tmux send-keys KPEnter`). The crate stays sealed, though the screen says that Enter opens it. tmux sends that key as a line feed, like Ctrl-J. It isn't counted as a bug, since nothing is lost, and the main Enter works, as do the keypad's usual codes. Should a line feed count as Enter too?
