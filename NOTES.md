# Notes

## Rules that must always hold
1. A passenger counts as recognizing a show or a song exactly when they're aboard that evening, and were aboard on an earlier evening when it played. Nobody counts twice.
2. Only what's recorded as played has been seen. A canceled show and its songs count as unseen, and so does a printed show or a standby until it's recorded.
3. No show is chosen, or goes on as a first choice or a standby, without all of its performers or in entered seas beyond its limit.
4. A show with a sea limit is never newly printed for unentered seas without a standby that can play in any sea.
5. A printed evening changes only when one of its shows has become impossible. Neither a first choice nor a standby is replaced while it can play, even by `--show`, and naming the show that goes on keeps its printed songs.
6. An entry that leaves a printed evening impossible says so at once.
7. Of equally fresh standbys, the one chosen is one that the fewest of that evening's passengers are then due to see later.
8. `--show` gives the show that was named or a refusal, never another show in its place. It changes no other evening, and nothing else that was entered.
9. `--replace` never adds a show, even a retired one, and never changes a part that wasn't given or cleared.
10. Changing or retiring a show never changes an evening's record, or what a correction records for an evening that already lists it, within the limit that README.md gives for older logbooks.
11. Nothing that was entered is lost or half saved, even in a power cut or with two terminals open.
12. Only `show` and `board` start a logbook.
13. An older logbook still opens, with the same counts.

## Other rules

### Groups, seas and performers
- A group has 1 to 1,000,000 people, and a name that no earlier group has. To correct one, remove it and board it again, which loses nothing.
- A group can rejoin on the day that it leaves, or later.
- Seas exactly at a show's limit are within it. Heights have at most two decimal places.
- A performer who's in no show is refused, as a likely misspelling.

### Names
- Names keep their first spelling, and ignore the spaces around them. Any run of spaces inside one counts as one space. ‘ and ’ match ', and “ and ” match ", but other punctuation counts. Songs with one name are one song, in any show.
- Look-alike names that a logbook already has apart stay apart, and a typed name means the one that it's closest to.

### Records
- `played` refuses a date after today's on this computer. Nothing else reads the clock.
- For a show that's new to an evening's record, `played` starts from the songs that were printed for that show and evening, or else the show's present ones.
- In an evening that an older logbook recorded, rule 10 covers a show that a correction adds, and the whole evening after `forget` or `cancel`.
- Apart from corrections, `retire` and `show --replace` apply to every evening, even a past one. So a retired show has to be added again before `played` takes it for another evening, unless it was printed for that one. And printing a past, unrecorded evening again replaces a show that has since been retired.
- A canceled evening stays dark until `forget` or `played`. To get another show instead, enter what stops the first.

### Printed evenings
- A plan has one show an evening, apart from its standby, though several can be recorded as played.
- An evening with nobody aboard gets no show, unless one is already printed. An evening that was printed with no show isn't held, and can be filled later.
- A printed show or standby is judged by its present performers and limit. So a standby that has been given a limit can't play until seas within it are entered.
- A printed show that has become impossible comes back if it's possible again before its evening is reprinted.
- `print` leaves a played or canceled evening alone, so its printed show and any standby are still there after `forget`.
- A plan lists the earlier printed evenings that aren't recorded yet, as a reminder.
- A lost standby is replaced even if the seas have been entered since, or its first choice no longer has a limit.
- When no standby is listed for the previous evening, the one that's printed for it counts as "the previous evening's standby" if it can play then, even if it has taken over or that evening is recorded.

### Warnings
- Each show that's printed for an unrecorded evening has at most one warning: that it can't play, or else which of its printed songs it has lost, in their printed order. Warnings come in date order, a first choice's before its standby's. An entry gives just those whose line it makes new.
- `print` gives the warnings that `plan` would. So when it makes a standby the only printed show, it still calls it the standby that once.

### Keeping repeats low
- For each passenger, a known show costs a plan one point, and its songs share another. A show without songs takes both points, so that a short show isn't cheaper to repeat.
- Of plans with equal repeats, the search prefers the one whose repeats come later, and then the one with longer gaps between them.
- Over a long range of dates, each week is chosen with a view of the later evenings that were asked for, until everyone who boards within a fortnight of its start has left.
- A performer whose entries end may just not be entered yet, so no fresh show is held back to cover for them until `unavailable` says so.
- An evening with no sea entry may save a show for any other, even one outside the dates asked for.
