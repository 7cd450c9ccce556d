# Notes

## Rules that must always hold
1. Nothing gives the answer away before the crate is opened. The picture shows only what the scans measured, and the light table only what they and the lineup already say. Neither the lineup, the packing nor whether the crate was replaced hints at the answer.
2. Every crate can be solved: some choice of angles within its power, none of them jammed, visibly separates the answer from every decoy.
3. A scan tells the truth about how much material each ray crossed.
4. The player gets exactly the scans that were promised. No scan is taken along a jammed direction, or twice along the same rays, and trying costs nothing.
5. Enter always names the pick. The right name scores, and scores more for each unused scan. A miss scores nothing, and a crate scores only once.
6. Opening the crate shows what was really scanned, beside the picture that the player made.
7. Comparing and striking out never change the power, the picture or the score.
8. A direction is rated 0 exactly when the pair, each alone in a crate, would give the same profile.
9. A crate is called replaced, on arriving and in the report, exactly when a jam replaced it. Without `--jam`, nothing is jammed or replaced, and no screen mentions a jam.
10. A line feed and Enter always do the same thing.

## Other rules
These are the ones that neither SPEC.md nor README.md gives.

### Dealing
- "Visibly separates" is judged on the sharpened picture, which has twelve shades, in the cells where the two silhouettes disagree. It takes both of these, which let some hard pictures through, and all but rule out padlocks in the last two crates:
  - The picture would look plainly different with the decoy inside. Some patch of two by two of those cells differs by four shades or more, with each cell brighter for the item that fills it.
  - The picture looks more like the answer than the decoy. Three quarters of those cells look right, with shade 7 or more where the answer is solid, and 4 or less where it isn't.
- The item is always upright, in the middle of the crate and at the scale of its silhouette. Lumps of scrap never touch a place where any item of the lineup could be.
- A new shift from the report gets a fresh seed, and keeps the jam.

### Scanning
- The profile shown is the one under the beam, or else the latest, dimmed. With NO_COLOR it isn't dimmed, and only the caption says which it is.
- A crate's profiles share one scale, on which the tallest bar fills the room. Bars are rounded up, so a ray that crossed anything has one. They're in the order of their rays on the screen, from left to right, or from the top down when the rays are horizontal.
- The raw smear is scaled so that its densest cell is white. The sharpened picture has a fixed scale, on which a solid is white.
- The filter can be switched on an open crate too. It stays as it's set from crate to crate, and each shift starts with it on.

### Naming
- A player may guess without scanning, but on average that scores less than a right answer that uses every scan.
- The report rates the shift: "crate shaker" below 400 points, "trainee" from 400, "inspector" from 800, "chief inspector" from 1000 and "X-ray eyes" from 1200.

### The light table
- It opens only on a sealed crate, with a pick and a rival. If either is missing, a message says which.
- The first rival is the next candidate after the pick, and Tab goes on from the rival. A number changes the pick and keeps the rival, but picking the rival swaps the two.
- `x` moves on as Tab does, or closes the table if no rival is left. Tab and `x` do nothing while the table is shut.
- A struck candidate keeps its place in the lineup, dimmed, with an `x` before its label. It can be picked whether the table is open or shut.
- The help and a resize leave the table and the strikes as they were.
- The pick is on the left. A cell that only one of the pair fills follows the picture even while a scan is being wiped in, and never shows the aiming rays. Before the first scan it's highlighted.
- A rating is the sum of the differences between the pair's profiles, each alone in an empty crate, over the material in the cells that only one of them fills. It's rounded up to a whole percent. Its bar is rounded up too, so only a 0 has none.
- `>` marks the beam's direction, and `*` each one that's scanned. A direction rated 0 is scanned like any other. A jammed one is still rated, and its `!` is then in the legend.

### The jam
- The beam starts at 0° even if that's the jammed direction.
- A crate is replaced even if its real answer could have been found, when some decoy couldn't have been. Keeping it would hint at the answer (rule 1).
- A crate that's kept with other angles isn't a replacement. There may be fewer of those angles than it has scans.
- The seed and the jam decide which crate is the replacement.
- A replacement's message stays until the first scan or pick. A refused key's message takes its place for as long as that shows.
- The report's `*` comes after the crate's title, and one line below the total explains it. With no replacement, the report has neither.

### The terminal
- A terminal with fewer than 256 colors, or with NO_COLOR set, gets five shading characters, and two cells share each character. That picture is coarser, but every cell that the check counts as looking solid or empty still does.
- There, the opened crate has `#` for what the pick lacked, `x` for what only the pick had, `▒` for scrap and `·` for straw. An `x` never covers any of the real item.
- There, the light table's shared cells are `#`. A character that holds a shared cell and an unshared one is filled with the unshared one's shade.
- Below 80 by 24 the game asks for more room, and ignores every key but those that quit.
- Nothing is saved between runs.
