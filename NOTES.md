# Notes

## Open questions
- **May the scanner sleep while a key is held?** The spec says that a key held as it goes to sleep
  wakes it, so here it doesn't: "idle" means that no key reads closed. A key that's stuck down
  therefore keeps the scanner awake.
- **Which keys repeat?** The spec doesn't say. Only the latest key to be pressed does, as on a PC.

## Rules that must always hold
1. I never get a key that I didn't press: a key that other closed switches could explain is never
   newly reported as pressed, however long the loop is.
2. A key that I hold, and that nothing else could explain, is reported.
3. No key sticks or lets go twice: every press gets exactly one release.
4. One stroke is one press, however the contact bounces within the debounce time.
5. The keyboard never sleeps through my key, even one that I press just as it goes to sleep.
6. A key repeats only while it's certain that I'm still holding it.
