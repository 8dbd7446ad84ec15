# Notes

## Open questions
- **What if an evening's seas or performers haven't been entered?** Nothing is assumed. A performer is unavailable until entered, and without a sea entry only a show with no limit is chosen.
- **Does a show that's only planned make a later one a repeat?** Not in the "Seen" count, which rests on what really played. The plan has a second count, "Expected", which supposes that the earlier evenings go ahead.
- **How does a repeated song weigh against a repeated show?** For each passenger, a known show costs one point, and its songs share another. A show without songs takes both points, so that a short show isn't cheaper to repeat.

## Rules that must always hold
1. A passenger counts as recognizing a show or a song exactly when they're aboard that evening, and were aboard on an earlier evening when it played. Nobody counts twice.
2. A canceled show counts as unseen, and so do its songs.
3. No show is chosen without all of its performers.
4. No show is chosen in seas beyond its limit.
5. A printed evening changes only when it has become impossible.
6. Nothing that I entered is lost or half saved, even in a power cut or with two terminals open.

## Other rules
