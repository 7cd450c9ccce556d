# Notes

## Open questions about the spec
None.

## Rules that must always hold
1. The picture shows only what my scans measured. Nothing else on the screen gives the answer away before I open the crate.
2. Every crate can be solved: some choice of angles within my allowance, none of them jammed, visibly tells the answer from every decoy.
3. A scan tells the truth about how much material each ray crossed.
4. I get exactly the scans that I was promised, and never pay twice for the same rays.
5. Naming the right thing scores, and scores more for each scan that I saved. A miss scores nothing, and a crate scores only once.
6. Opening the crate shows what was really scanned, beside the picture that I made.
7. The light table shows only what the lineup and my scans already say. It gives nothing else away.
8. Comparing and striking out never change my power, picture or score, and Enter always names my pick.
9. A direction is rated 0 exactly when the pair, each alone in a crate, would give the same profile.
10. No scan is ever taken along a jammed direction, and trying costs me nothing.
11. Without `--jam`, nothing is jammed, no crate is replaced, and no screen mentions a jam.
12. A crate is called replaced, on arriving and in the report, exactly when the jam replaced it. Being told so gives nothing of the answer away.
13. A line feed and Enter always do the same thing.

## Other rules
- "Visibly separates" means two things at once: the picture would look plainly different with the decoy in the crate, and the picture that the player does get looks more like the answer than the decoy. The owner has settled on the figures below, though they let through some hard pictures, and all but rule out padlocks in the last two crates.
- The check judges the sharpened picture, which has twelve shades, in the cells where two silhouettes disagree. Some patch of two by two of them has to differ by four shades between the two items' pictures, with each cell brighter for the item that fills it. In the answer's picture, three quarters of them have to look right: shade 7 or more where it's solid, and 4 or less where it isn't.
- Without a jam, one choice of angles has to work for every item in the lineup, and the answer is picked afterwards, so neither the lineup nor the packing hints at it.
- The item is always upright, in the middle of the crate and at the scale of its silhouette. Lumps of scrap never touch a place where any item of the lineup could be.
- The allowance goes from three scans for the first crate to six for the last.
- Opposite sides of the crate give the same rays. A scan that repeats them is refused, and costs nothing.
- A player may guess without scanning, but on average that scores less than a right answer that uses every scan.
- A miss doesn't end the shift. The opened crate marks where the pick differs from the truth, and lists the angles that were checked.
- The profile shown is the one under the beam, or else the latest, dimmed. With NO_COLOR it isn't dimmed, and only the caption says which it is. A crate's profiles share one scale, on which the tallest bar fills the room. Bars are rounded up, so a ray that crossed anything has one.
- The bars are in the order of their rays on the screen, from left to right, or from the top down when the rays are level.
- The raw smear is scaled so that its densest cell is white. The sharpened picture has a fixed scale, on which a solid is white.
- A terminal with fewer than 256 colors, or with NO_COLOR set, gets five shading characters. That picture is coarser, but every cell that the check counts as looking solid or empty still does.
- On such a terminal the opened crate has `#` for what the pick lacked, `x` for what only the pick had, `▒` for scrap and `·` for straw. Two cells share a character there, and an `x` never covers any of the real item.
- Below 80 by 24 the game asks for more room, and ignores every key but those that quit.
- A seed deals the same crates however they're played. A new shift from the report gets a fresh seed, and keeps the jam.
- Nothing is saved between runs.

### The light table
- It opens only on a sealed crate, with a pick, and with a rival: the next candidate after the pick, going round, that isn't struck out. If the pick or the rival is missing, a message says which.
- The pick is on the left. Cells that both fill are plain gray. A cell that only one fills has the picture's shade, even while a scan is being wiped in, and never shows the aiming rays. Before the first scan it's highlighted.
- Without colors, shared cells are `#`. A character that holds a shared cell and an unshared one is filled with the unshared one's shade.
- A rating is the sum of the differences between the pair's profiles, each alone in an empty crate, over the material in the cells that only one of them fills. It's rounded up to a whole percent. Its bar is rounded up too, so only a 0 has none. `>` marks the beam's direction, and `*` each one that's scanned. A direction rated 0 is scanned like any other.
- Tab goes on from the rival, going round, past the pick and anything struck out. A number changes the pick and keeps the rival, but picking the rival swaps the two.
- `x` strikes out the rival and moves on as Tab does, or closes the table if no rival is left. Tab and `x` do nothing while the table is shut.
- A struck candidate keeps its place in the lineup, dimmed, with an `x` before its label. Picking it restores it, whether the table is open or shut.
- Each crate starts with the table shut and nothing struck out. The help and a resize leave both as they were.

### The jam
- The beam swings through the jammed direction, and starts at 0° even if that's the one. Space there, or opposite, says that it's jammed, even when the power has run out.
- The top line names the jammed direction. The light table still rates it, and marks it with `!`, which is then in the legend. The report's line on replaying has the `--jam`.
- A seed deals the same crates as without the jam, with the same power and scoring, so long as each item of the lineup could be told from the rest by some angles that aren't jammed. Each item may need different angles, and fewer than the allowance will do.
- Any other crate is replaced by one of the same level and power, which the seed and the jam decide. The crates after it stay the same. It's replaced even if its real answer could have been found, or else keeping it would hint at the answer (rule 1).
- A replacement says so on the message line, until my first scan or pick. A refused key's message takes its place for as long as that shows.
- The report has a `*` after the title of each replacement, and one line below the total that explains it. With no replacement, it has neither. A crate that's kept with other angles isn't a replacement.
- The angles that are listed after a miss never include the jammed one.
