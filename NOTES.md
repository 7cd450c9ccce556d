# Notes

## Open questions about the spec
- **What does "visibly separates" mean?** The spec doesn't say. We take it to mean two things at once: the picture would look plainly different with the decoy in the crate, and the picture that the player does get looks more like the answer than the decoy.
- **How long is a game?** The spec speaks only of early and later crates. We play a shift of eight, and save nothing.

## Rules that must always hold
1. The picture shows only what my scans measured. Nothing else on the screen gives the answer away before I open the crate.
2. Every crate can be solved: some choice of angles within my allowance visibly tells the answer from every decoy.
3. A scan tells the truth about how much material each ray crossed.
4. I get exactly the scans that I was promised, and never pay twice for the same rays.
5. Naming the right thing scores, and scores more for each scan that I saved. A miss scores nothing, and a crate scores only once.
6. Opening the crate shows what was really scanned, beside the picture that I made.
