# Scan the Sealed Crate

A terminal game, written in Stet. A sealed crate holds one thing from a lineup, and the scanner has power for only a few passes. Each scan measures how much material its rays crossed, and is smeared back across a picture that sharpens as angles accumulate. Name the right silhouette for 100 points, and 25 more for each unused scan. A shift has eight crates, from a kettle or an anchor to four near twins among scrap.

    stet build
    tmp/main              # a new shift
    tmp/main --seed 7     # the same crates every time

It needs a terminal of at least 80 by 24, and looks best with 256 colors.

| Key | What it does |
|-|-|
| Left, Right | Swing the beam by 15° |
| Up, Down | Swing it by 90° |
| Space | Take a scan |
| f | Switch between the sharpened picture and the raw smear |
| 1 to 4, then Enter | Pick a silhouette, then name it and open the crate |
| n | Go on to the next crate |
| ?, q | Show the help, quit |

## What's proved
- A crate's two pictures are worked out from the scans taken and nothing else, and opening the crate doesn't change them.
- Each scan is of the contents that the opened crate reports, and its rays add up to all of the material, with none lost or counted twice.
- The power is never overdrawn or spent twice on one direction. A new direction is never refused while the crate is sealed and there's power.
- Only the first guess counts, and a crate is scored once. The right name scores 100 and 25 for each unused scan, and a miss scores 0.

A crate's answer is also a private field, and package.stet lets only src/round.stet scan or open the crate.

## What's checked at run time
Before each deal, the game searches for angles within the allowance that visibly separate every item in the lineup from every other, and draws another crate if it finds none. It's proved that no crate skips this check, that the check judges the sharpened picture that a player would get from those angles, and that two pictures can't pass unless they differ by four shades somewhere that the silhouettes differ. The rest of what "visibly" means (see NOTES.md) is only tested, and so is that a deal finishes. Of 4,000 deals, the slowest took a quarter of a second.

## What's only tested
- That material lands on the right rays, and that the picture has streaks and ghosts and sharpens with more angles.
- That a player who matches silhouettes to the picture, at the checked angles, finds the answer.
- The screens and the keys. That includes drawing the picture and the truth cell for cell, and showing the same first screen whatever the answer is.

## The code
| In src/ | What it has |
|-|-|
| grid, beam, scan | The crate's cells, the beam's angles, and measuring along rays |
| picture | The smear and the sharpening filter, which take only scans |
| drawings, items, levels | The objects, and each crate's lineup and packing |
| fairness, sealed | The check, and dealing a crate that keeps its answer private |
| round, shift | The rules of one crate, and of eight in a row |
| app, view, main | The interface's state, its keys, and starting it |
| layout, paint, pages and the other views | Drawing |
