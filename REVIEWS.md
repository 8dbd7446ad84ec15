# Reviews

## 2027-01-08, at 1c73554

I found one bug, which is slow planning, and no wrong count, unsafe show, lost entry or panic.

Tried, on the built program:
- 400 random voyages of 70 commands, against a model of my own: counts, held evenings, standbys, warnings, and when `--show` is given or refused.
- Odd names, heights at and past a limit, the calendar's ends, and time zones.
- Logbooks that are cut short, empty, doubled, another program's, linked or piped in, and 80 commands at once.
- Daily boardings over a year, a coastal route, a world cruise, and the gaps that README.md and NOTES.md name.

### Bug: planning a world cruise takes minutes

The cruise is 120 nights, sold in 12 legs, with a group for each pair of ports. Halfway, 2,049 people are aboard in 42 groups. There are 40 shows of 15 songs. Five performers are entered for the whole cruise, and five for the coming week. In bash:

    day() { date -d "2025-01-01 +$1 days" +%F; }
    for i in {0..39}; do
      lounge show S$i -p P$((i%10)) $(for j in {1..15}; do echo -s song$(((i*37+j*j*11+i*j)%307)); done)
    done
    for a in {0..110..10}; do for b in $(seq $((a+10)) 10 120); do
      lounge board G$a-$b --people $((20+(a*7+b*3)%61)) --on $(day $a) --until $(day $b)
    done; done
    for d in {0..59}; do lounge played $(day $d) S$((d%40)); done
    lounge available 2025-01-01..2025-04-30 P{0..4}
    lounge available 2025-03-02..2025-03-08 P{5..9}
    lounge plan 2025-03-02..2025-03-08

**Right:** an answer in a few seconds, since this is the director's daily command on an ordinary voyage.

**Seen:** that week took 63 s, with no sign of progress, and its first evening alone took 16 s. With everyone entered for the whole cruise, the week took 10 s. With other plans running on the machine, 2025-03-02..2025-03-31 took 103 s, or 171 s with P5 to P9 entered for those dates and P5 away from the 9th. A storm that was entered from a second terminal waited 73 s for `print` to finish the week.

### For the owner to decide

Each of these follows README.md or NOTES.md, but could hurt. Unless it says otherwise, one group of 1,000 is aboard for the seven evenings from 2025-03-01, and shows have no songs, performers or limit.

1. **Entering a short forecast can cause repeats that the plan otherwise avoids.** Add shows A, B and C, and then W, X, Y and Z, which need Ana. She's `available` for the 1st to the 4th, and `unavailable` for the 5th to the 7th. The week's plan has no repeats. Now enter `sea 2025-03-01..2025-03-04 1`, which rules out nothing. `print` holds B, C, W, A, B, C, A, so everyone sees three repeats while X, Y and Z never play. The same plan comes if W to Z have `--max-sea 2.5` in place of Ana. NOTES.md says that no show is held back for an evening with unentered seas, but README.md says that `unavailable` lets fresh shows be saved. Should evenings past the forecast count when they're being printed too, or when an absence is known?
2. **A named show can be spent before its evening, with fresh shows to spare.** Add 20 shows, A to T, and keep the group aboard until the 16th. Run `print 2025-03-15 --show B`, and then `print 2025-03-01..2025-03-15`. B is also printed for the 1st, so the farewell is a repeat for all 1,000, and only its Expected says so. The same goes for C to H. It can also hit a nine-night cruise from the 7th, when that's printed along with the six evenings before it. The search looks only one to two weeks ahead, but the ticket says that other evenings are planned around a named one. Should that hold at any distance?
3. **A mistaken `print --show` can't be taken back.** After `print 2025-03-07 --show A`, naming B is refused, even after `cancel` and `forget`. The way out is to make A impossible for a moment, which is the kind of false entry that the ticket wanted to end. Naming A again after `show --replace` keeps its old songs, though the ticket asks for its present ones. This is the open question in NOTES.md.
4. **A farewell show isn't kept for the farewell.** With Farewell and five other shows, and Farewell named for the 7th, the week's one repeat is put on the farewell night: Farewell also opens the week. With Farewell, Spare and six shows that have a limit, printing the week with `--assume-sea` makes Farewell the standby on five earlier evenings. Should a named show be the last to be used elsewhere?
5. **Printing the farewell first can leave it with a stale standby.** Add shows A to H, and Farewell with `--max-sea 2`. Name it for the 7th with `--assume-sea 1`, and its standby is A. Printing the week then puts A on the 6th, and leaves G and H unused. In a storm, everyone sees A two nights running. Should other evenings avoid a printed standby when that costs nothing?
6. **Giving a printed show any limit unseats it while its seas are unentered.** Add A with `--max-sea 2`, B and C. Print B for the 7th, and run `show B --replace --max-sea 6`, which warns that B can't play. `print 2025-03-07 --assume-sea 1` then replaces B with A, whose limit is lower, and a standby. Should B stay, and get the standby?
