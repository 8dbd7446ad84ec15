#!/bin/sh
# Runs README.md's example through the built program, $PROGRAM, in an empty folder.
set -eu

lounge() { "$PROGRAM" "$@" > out; }

lounge show "Broadway Nights" -s Memory -s Cabaret -p Ana -p Dancers --max-sea 2.5
lounge show "Piano Bar" -s Memory -s Imagine -p Ana
lounge show "Magic Hour" -p Cy --max-sea 4
lounge board Miami --people 1200 --on 2025-03-01 --until 2025-03-05
lounge board Nassau --people 800 --on 2025-03-02 --until 2025-03-06
lounge available 2025-03-01..2025-03-05 Ana Cy Dancers
lounge sea 2025-03-01..2025-03-05 1.5
lounge played 2025-03-01 "Broadway Nights" --skip Cabaret
lounge print 2025-03-02
lounge plan 2025-03-02..2025-03-05
diff - out <<'END'
Evening         Aboard  Status   Program           Seen  Expected
Sun 2025-03-02   2,000  printed  Magic Hour           0         0
Mon 2025-03-03   2,000  draft    Piano Bar            0         0
                                   Memory         1,200     1,200
                                   Imagine            0         0
Tue 2025-03-04   2,000  draft    Broadway Nights  1,200     1,200
                                   Memory         1,200     2,000
                                   Cabaret            0         0
Wed 2025-03-05     800  draft    Magic Hour           0       800
END

lounge sea 2025-03-02 5
diff - out <<'END'
Seas on 2025-03-02: 5 m
Magic Hour was printed for 2025-03-02, but can't play: seas of 5 m are over its limit of 4 m.
END

lounge print 2025-03-02
grep -q 'printed  Piano Bar' out

lounge board Tampa --people 900 --on 2025-03-06 --until 2025-03-13
lounge available 2025-03-06..2025-03-12 Ana Cy Dancers
lounge print 2025-03-06..2025-03-12 --assume-sea 2.5
head -n 11 out > start
diff - start <<'END'
Evening         Aboard  Status   Program          Seen  Expected
Thu 2025-03-06     900  printed  Broadway Nights     0         0
                                   Memory            0         0
                                   Cabaret           0         0
                        standby  Piano Bar           0         0
                                   Memory            0         0
                                   Imagine           0         0
Fri 2025-03-07     900  printed  Magic Hour          0         0
                        standby  Piano Bar           0         0
                                   Memory            0       900
                                   Imagine           0         0
END

lounge sea 2025-03-06 3
diff - out <<'END'
Seas on 2025-03-06: 3 m
Broadway Nights was printed for 2025-03-06, but can't play: seas of 3 m are over its limit of 2.5 m. Piano Bar plays instead.
END

for name in Comedy Jazz Quiz Tango; do lounge show $name; done
lounge board Cozumel --people 1000 --on 2025-03-13 --until 2025-03-20
lounge available 2025-03-13..2025-03-19 Ana Cy Dancers
lounge sea 2025-03-13..2025-03-19 1
lounge print 2025-03-19 --show "Broadway Nights"
lounge print 2025-03-13..2025-03-19
[ "$(grep -c 'printed  [A-Za-z ]* 0  *0$' out)" = 7 ]
grep -A 2 '^Wed' out > farewell
diff - farewell <<'END'
Wed 2025-03-19   1,000  printed  Broadway Nights     0         0
                                   Memory            0     1,000
                                   Cabaret           0         0
END

lounge show "Broadway Nights" --replace -s Memory -s Tomorrow
head -n 3 out > changed
diff - changed <<'END'
Broadway Nights (seas up to 2.5 m)
  Performers: Ana, Dancers
  Songs: Memory, Tomorrow
END

# An entry is kept even if its reply can't be written.
if [ -w /dev/full ]; then
  code=0
  "$PROGRAM" cancel 2025-03-02 > /dev/full 2> out || code=$?
  [ "$code" = 4 ]
  lounge plan 2025-03-02
  grep -q canceled out
fi
