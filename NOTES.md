# Notes

## Open questions
SPEC.md leaves these open. Each has the answer that the library gives today.

- **When does a 'becoming' change prevail?** At the end of its window. During the window the old
  conditions prevail, and the new ones are possible.
- **What prevails in an hour that a 'from' section splits, as FM071530 does?** What held at the top
  of the hour. The new conditions are possible in that hour, and prevail from the next.
- **Does a 'from' section end a temporary or becoming section that's still running?** Yes, if that
  section is written before it. One that's written after it runs on, since some countries list all
  their temporary sections last.
- **How late can a bulletin be?** Its valid period is taken to start between 25 days before the
  arrival date and 2 days after. Those 28 days never hold a day number twice.
- **Can a bulletin hold several airports?** Only the first forecast is decoded. The groups of the
  others are reported as unread, so the caller can decode again from the first of those.

## Rules that must always hold
1. The timeline has every hour of the valid period exactly once, in order, and no other hour.
2. A day number lands on the right date, even across the end of a month or a year.
3. After a 'from' section, nothing is left of the earlier conditions.
4. A 'becoming' section changes the elements that it names, and no others.
5. Temporary conditions never alter the prevailing ones.
6. A group that wasn't understood is never dropped silently: I'm told exactly where it is.
7. No bulletin, however garbled, crashes the daemon.
