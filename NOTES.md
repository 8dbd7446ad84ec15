# Notes

## Open questions
- **Should a standby avoid the other evenings' standbys?** It doesn't, beyond the previous evening's, since later evenings count as Expected counts earlier ones, and that leaves standbys out. So one show can be the standby for both the 1st and the 7th while fresh ones go unused, and storms on both nights would repeat it.

## Rules that must always hold
1. A passenger counts as recognizing a show or a song exactly when they're aboard that evening, and were aboard on an earlier evening when it played. Nobody counts twice.
2. A canceled show counts as unseen, and so do its songs.
3. No show is chosen, or goes on as a first choice or a standby, without all of its performers.
4. No show is chosen, or goes on as a first choice or a standby, in entered seas beyond its limit.
5. A printed evening changes only when one of its shows has become impossible. Neither a first choice nor a standby is replaced while it can play.
6. Nothing that I entered is lost or half saved, even in a power cut or with two terminals open.
7. Changing or retiring a show never changes what a correction records for an evening that already lists it, within the limit that README.md gives for older logbooks.
8. An older logbook still opens, with the same counts.
9. `--replace` never adds a show, and never changes a part of one that I didn't give or clear.
10. Only `show` and `board` start a logbook.
11. An entry that leaves a printed evening impossible says so at once.
12. A show with a sea limit is never newly printed for unentered seas without a standby that can play in any sea.
13. Nobody has seen a standby until I record it as played.
14. With `--show`, I get the show that I named or a refusal, never another show in its place.
15. Naming a show changes no other evening, and nothing else that I entered.
16. Of equally fresh standbys, I get one that the fewest of that evening's passengers are due to see later.
17. `--show` never replaces a printed show that goes on, and naming that show keeps its printed songs.

## Other rules
- A group is aboard for the evening of the day that it boards, and not for that of the day that it leaves.
- `leave` changes a group's last stay. A group can rejoin on the day that it leaves, or later.
- A group has 1 to 1,000,000 people, and a name that no earlier group has. To correct one, remove it and board it again, which loses nothing.
- A plan has one show an evening, apart from its standby, though several can be recorded as played.
- Nothing is assumed of seas or performers that haven't been entered. A performer is unavailable until entered, and without a sea entry or `--assume-sea` only a show with no limit is chosen.
- A performer whose entries end may just not be entered yet, so no fresh show is held back to cover for them until `unavailable` says so.
- Seas exactly at a show's limit are within it. Heights have at most two decimal places.
- Names ignore case, invisible characters and the spaces around them, and keep their first spelling. Any run of spaces inside one counts as one space. ‘ and ’ match ', and “ and ” match ", but other punctuation counts. Turkish ı and İ don't match I and i, and a name with a direction mark is refused. Songs with one name are one song, in any show.
- Look-alike names that a logbook already has apart stay apart, and a typed name means the one that it's closest to.
- A performer who's in no show is refused, as a likely misspelling. So is `show --replace` for a name that isn't in the repertoire, even a retired show's.
- `played` refuses a date after today's on this computer. Nothing else reads the clock.
- For a show that's new to an evening's record, `played` takes the songs that were printed for that show and evening, even as the standby, or else the show's present ones. Changing or retiring the show later doesn't change the record.
- Correcting an older logbook's evening doesn't bring the shows that it already lists under rule 7, since the songs that they first had are still unknown. Each correction starts from their printed songs, or else their present ones. A show that the correction adds is covered, and so is the whole evening after `forget` or `cancel`.
- Apart from corrections, `retire` and `show --replace` apply to every evening, even a past one. So a retired show has to be added again before `played` takes it for another evening, unless it was printed for that one. And printing a past, unrecorded evening again replaces a show that has since been retired.
- A canceled evening stays dark until `forget` or `played`. To get another show instead, enter what stops the first.
- An evening with nobody aboard gets no show, unless one is already printed. `--show` is refused for it even then.
- Naming a show sets aside only its repeats. It still needs its performers and its seas, and in unentered seas one with a limit needs `--assume-sea` and a standby, which is chosen as usual.
- After `show --replace`, a printed evening keeps its songs, and is judged by the show's present performers and limit.
- A standby is judged as any printed show is. So one that has been given a limit can't play until seas within it are entered.
- When no standby is listed for the previous evening, the one that's printed for it counts as "the previous evening's standby" if it can play then, even if it has taken over or that evening is recorded.
- Who's due to see a standby later is counted when it's chosen. A printed one stays, under rule 5, even if its show is then printed for a later evening.
- A lost standby is replaced even if the seas have been entered since, or its first choice no longer has a limit.
- Each show that's printed for an unrecorded evening has at most one warning: that it can't play, or else which of its printed songs it has lost, in their printed order. Warnings come in date order, a first choice's before its standby's, after an entry that makes their line new and under every `plan` and `print`.
- `print` gives the warnings that `plan` would. So when it makes a standby the only printed show, it still calls it the standby that once.
- A printed show that has become impossible comes back if it's possible again before its evening is reprinted.
- `print` leaves a played or canceled evening alone, so its printed show and any standby are still there after `forget`.
- An evening that was printed with no show isn't held, and can be filled later.
- A printed evening is never taken as seen until it's recorded. Later plans list it as a reminder.
- A show that's only planned makes no later one a repeat in "Seen", which rests on what really played. "Expected" supposes that the earlier evenings go ahead.
- For each passenger, a known show costs a plan one point, and its songs share another. A show without songs takes both points, so that a short show isn't cheaper to repeat.
- Of plans with equal repeats, the search prefers the one whose repeats come later, and then the one with longer gaps between them.
- Over a long range of dates, each week is chosen with a view of the later evenings that were asked for, until everyone who boards within a fortnight of its start has left.
- An evening with entered seas saves no show for one that has no sea entry, isn't printed and is outside the dates asked for, even with `--assume-sea`. An evening with no sea entry may save one for any other.
