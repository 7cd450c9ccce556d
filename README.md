# Scan the Sealed Crate

A terminal game, written in Stet. So far the arrow keys swing a beam around an empty crate.
