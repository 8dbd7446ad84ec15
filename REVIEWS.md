# Reviews

## 2027-01-08, at 1c73554

I found one bug, which is slow planning, and no wrong count, unsafe show, lost entry or panic.

Tried, on the built program:
- 400 random voyages of 70 commands, against a model of my own: counts, held evenings, standbys, warnings, and when `--show` is given or refused.
- Odd names, heights at and past a limit, the calendar's ends, and time zones.
- Logbooks that are cut short, empty, doubled, another program's, linked or piped in, and 80 commands at once.
- Daily boardings over a year, a coastal route, a world cruise, and the gaps that README.md and NOTES.md name.

### Bug: planning a world cruise takes minutes

The cruise is 120 nights, sold in 12 legs, with a group for each pair of ports. Halfway, 2,049 people are aboard in 42 groups. There are 40 shows of 15 songs. Five performers are entered for the whole cruise, and five for the coming week. In bash:

    day() { date -d "2025-01-01 +$1 days" +%F; }
    for i in {0..39}; do
      lounge show S$i -p P$((i%10)) $(for j in {1..15}; do echo -s song$(((i*37+j*j*11+i*j)%307)); done)
    done
    for a in {0..110..10}; do for b in $(seq $((a+10)) 10 120); do
      lounge board G$a-$b --people $((20+(a*7+b*3)%61)) --on $(day $a) --until $(day $b)
    done; done
    for d in {0..59}; do lounge played $(day $d) S$((d%40)); done
    lounge available 2025-01-01..2025-04-30 P{0..4}
    lounge available 2025-03-02..2025-03-08 P{5..9}
    lounge plan 2025-03-02..2025-03-08

**Right:** an answer in a few seconds, since this is the director's daily command on an ordinary voyage.

**Seen:** that week took 63 s, with no sign of progress, and its first evening alone took 16 s. With everyone entered for the whole cruise, the week took 10 s. With other plans running on the machine, 2025-03-02..2025-03-31 took 103 s, or 171 s with P5 to P9 entered for those dates and P5 away from the 9th. A storm that was entered from a second terminal waited 73 s for `print` to finish the week.

### For the owner to decide

Each of these follows README.md or NOTES.md, but could hurt. Unless it says otherwise, one group of 1,000 is aboard for the seven evenings from 2025-03-01, and shows have no songs, performers or limit.

1. **Entering a short forecast can cause repeats that the plan otherwise avoids.** Add shows A, B and C, and then W, X, Y and Z, which need Ana. She's `available` for the 1st to the 4th, and `unavailable` for the 5th to the 7th. The week's plan has no repeats. Now enter `sea 2025-03-01..2025-03-04 1`, which rules out nothing. `print` holds B, C, W, A, B, C, A, so everyone sees three repeats while X, Y and Z never play. The same plan comes if W to Z have `--max-sea 2.5` in place of Ana. NOTES.md says that no show is held back for an evening with unentered seas, but README.md says that `unavailable` lets fresh shows be saved. Should evenings past the forecast count when they're being printed too, or when an absence is known?
2. **A named show can be spent before its evening, with fresh shows to spare.** Add 20 shows, A to T, and keep the group aboard until the 16th. Run `print 2025-03-15 --show B`, and then `print 2025-03-01..2025-03-15`. B is also printed for the 1st, so the farewell is a repeat for all 1,000, and only its Expected says so. The same goes for C to H. It can also hit a nine-night cruise from the 7th, when that's printed along with the six evenings before it. The search looks only one to two weeks ahead, but the ticket says that other evenings are planned around a named one. Should that hold at any distance?
3. **A mistaken `print --show` can't be taken back.** After `print 2025-03-07 --show A`, naming B is refused, even after `cancel` and `forget`. The way out is to make A impossible for a moment, which is the kind of false entry that the ticket wanted to end. Naming A again after `show --replace` keeps its old songs, though the ticket asks for its present ones. This is the open question in NOTES.md.
4. **A farewell show isn't kept for the farewell.** With Farewell and five other shows, and Farewell named for the 7th, the week's one repeat is put on the farewell night: Farewell also opens the week. With Farewell, Spare and six shows that have a limit, printing the week with `--assume-sea` makes Farewell the standby on five earlier evenings. Should a named show be the last to be used elsewhere?
5. **Printing the farewell first can leave it with a stale standby.** Add shows A to H, and Farewell with `--max-sea 2`. Name it for the 7th with `--assume-sea 1`, and its standby is A. Printing the week then puts A on the 6th, and leaves G and H unused. In a storm, everyone sees A two nights running. Should other evenings avoid a printed standby when that costs nothing?
6. **Giving a printed show any limit unseats it while its seas are unentered.** Add A with `--max-sea 2`, B and C. Print B for the 7th, and run `show B --replace --max-sea 6`, which warns that B can't play. `print 2025-03-07 --assume-sea 1` then replaces B with A, whose limit is lower, and a standby. Should B stay, and get the standby?

## 2027-01-08, at b63e2a3

A second look at the same code, where the review above didn't go. I found two small bugs in matching names, and no lost entry or panic. The slow planning above is still open.

Tried, on the built program:
- 200 random logbooks written by five earlier versions, with look-alike names. After this version saved them, `seen`, `possible`, `shows` and `groups` gave the same answers.
- 750 voyages of 7 to 14 nights, with guest acts aboard for one to four nights, built so that a plan with no repeats exists. It was found every time.
- 400 seasons entered day by day, against taking the freshest show each night. The planner had fewer repeats in 105 and more in 47, and 1% fewer in all.
- Five years of daily entries, and 200 shows, with `--assume-sea`. Each week was planned in under 5 s.
- Odd options, numbers and dates, names in other alphabets, and logbooks edited by hand.
- Killing a `print`, replacing or removing the logbook during one, and a save that runs out of room.

Below, one group G of 1,000 is aboard for the seven evenings from 2025-03-01, unless it says otherwise.

### Bug 1: a Turkish name in capitals is another name, so a repeat counts as unseen

    lounge show Gece -s "Kış Güneşi"
    lounge show Pop -s "KIŞ GÜNEŞİ"
    lounge show Jazz -s Summertime
    lounge played 2025-03-01 Gece
    lounge print 2025-03-02

**Right:** 1,000 have heard Pop's song, so Jazz is printed, as it is when Pop's song is typed "kış güneşi". NOTES.md says that names ignore case, and that songs with one name are one song.

**Seen:** Pop is printed, and its song has Seen 0 and Expected 0, with no warning. In the same way, `board İzmir` and `board İZMİR` are both accepted, so those people count twice. And with Işık in one show and IŞIK in another, both available, `unavailable 2025-03-01 Işık` leaves the second show to be printed. German, Greek and Russian capitals matched.

### Bug 2: a pasted name with an invisible direction mark is refused

In bash:

    lounge show Gala
    lounge played 2025-03-01 $'Gala\u200e'

**Right:** Gala is recorded, as it is with a zero-width space in that place. NOTES.md says that names ignore invisible characters, and this one often comes with text that's copied from a web page or a chat.

**Seen:** exit 2, with "a name can't be blank or hold control characters", for a name that looks just like "Gala". U+200F and U+061C, which come with Hebrew and Arabic text, are refused too. Nothing is lost, and retyping the name works.

### For the owner to decide

Each of these follows README.md or NOTES.md, but could hurt.

1. **Changing a show's songs can drop its sea limit and its performers.** Add `show Aerial -s X -p Ana --max-sea 2`, and enter seas of 5 m and Ana as unavailable for the 1st. `show Aerial -s X -s Y` answers "To change it, add --replace". Do just that, and `print 2025-03-01` holds Aerial, in 5 m seas and without Ana. The only sign is the reply, "Aerial (any sea)". An evening that was already printed gets no storm warning either. Should `--replace` keep what isn't given, or say what it drops?
2. **A standby is often a show that's printed for later in the same week, with fresh ones to spare.** Add L1 to L3 with `--max-sea 2`, and then A to H. `print 2025-03-01..2025-03-07 --assume-sea 1` makes A and B the standbys for the 1st and 2nd, and also prints them for the 3rd and 4th. F, G and H go unused. After `sea 2025-03-01..2025-03-03 4`, everyone gets A, B, A, B, and printing again can't change it. Should a tie between standbys go to a show that isn't planned for later?
3. **A standby's songs don't count.** Add Gala and Unplugged, each with songs X and Y, then Dance with `--max-sea 2`, and Jazz with song Z. Gala plays on the 1st. `plan 2025-03-02 --assume-sea 1` makes Unplugged the standby, though everyone has heard all of its songs and nobody has heard Jazz's. Should songs weigh as they do for a first choice?
4. **Mending a misspelled name makes it unseen.** Add `show Brodway -s Memroy`, and record it for the 1st. After `show Brodway --replace -s Memory`, the song's Seen on the 2nd is 0. After retiring Brodway and adding Broadway, so is the show's. Nothing says so, and each past evening has to be entered again. Should there be a way to rename?
5. **Two passengers can make 998 see one show two nights running.** Keep G aboard until the 15th, and add A to G. Split off two people who leave on the 7th and rejoin on the 8th. The fortnight's plan has A on both the 7th and the 8th, so that those two get their fresh show as early as possible. A later night would give the same number of repeats. Should a long gap outrank putting repeats off?
