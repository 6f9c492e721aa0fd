# Reviews

## 2027-01-07, at 74ab708
Two bugs, both in the ranking. I found none in saving, reading or drawing.

I ran the built program on a terminal, and tried:
- **Saving:** about 1,150 saves among random moves, groupings, choices, releases and undos, each checked against the snapshot and the tile's count. Also keys typed in a burst, names taken by links, folders and pipes, 20,000 files already there, a folder that's unwritable, renamed or removed, failing syncs, and a kill during a save.
- **Reading:** a byte-order mark, CRLF, bad quotes, repeated columns, the same content twice, and a file that's cut short, replaced, linked or piped.
- **The screen:** wide, combining and control characters, values of 70,000 characters, and resizing from 1 by 1 to 200 by 60. Nothing panicked.
- **The ranking:** fleets of 100,000 machines with one to six known causes, pairs, a triple, columns that agree and columns of unique values.

### Bug 1: an innocent attribute is paired with one real cause, and listed ahead of the other
**Input:** these 100,000 machines, all in one rack.

| version | firmware | os | sick | healthy | rate |
|-|-|-|-|-|-|
| new | new | linux | 2,000 | 2,000 | 50% |
| new | old | linux | 3,600 | 8,400 | 30% |
| new | old | bsd | 1,200 | 2,800 | 30% |
| old | new | linux | 3,200 | 12,800 | 20% |
| old | old | linux | 0 | 48,000 | 0% |
| old | old | bsd | 0 | 16,000 | 0% |

**Right answer:** `version=new` and `firmware=new`, and nothing with `os`. With the same version and firmware, Linux and BSD machines are sick at exactly the same rate. Linux only overlaps the new firmware, and rule 7 in NOTES.md says that this isn't enough where the snapshot clearly tells the two apart. Nor is the pair a close rival of the best, since its G is 9,780 against 12,504.

**What it did:** it listed `1 version=new`, `2 version=new + os=linux` and `3 firmware=new`. That tells the engineer that the new version is worse on Linux. Choosing it leaves the version's 1,200 sick BSD machines out of the block, and so out of what `w` saves there.

It's common. I drew random fleets in which each cause is on a fifth of the machines, and Linux is on 99% of the weakest cause's machines and 70% of the others. A suspect with `os` was listed in 7 of 12 fleets with two causes, and in all 12 with three.

### Bug 2: the attribute that most machines have is listed after all of the real causes
**Input:** what this prints. Only `a`, `b`, `c` and `d` make machines sick. 87% of the machines have Linux, and a few more of those with `d=bad`.

    import random
    r = random.Random(2)
    print("machine,health,building,row,rack,os,a,b,c,d")
    for i in range(100000):
        bad = [r.random() < 0.2 for _ in range(4)]
        os = "linux" if r.random() < (0.95 if bad[3] else 0.85) else "bsd"
        chance = 0.01 + sum(p for p, b in zip([0.12, 0.115, 0.11, 0.105], bad) if b)
        health = "sick" if r.random() < chance else "ok"
        print(f"m{i},{health},b,r,k,{os}," + ",".join("bad" if b else "good" for b in bad))

**Right answer:** the four causes, and nothing else. Among machines with the same four values, Linux ones are a little *less* often sick than BSD ones: 8,742 of them are sick, where 8,756 would be even. README.md says that a suspect that only stands out by overlapping stronger ones is left out, unless its G is at most 10 below the best one's. This one's is 22, against 2,290. Rule 7 forbids it too.

**What it did:** it listed `a=bad`, `b=bad`, `c=bad`, `d=bad` and then `5 os=linux`.

Of the seeds 0 to 59, four list `os=linux` last (2, 5, 14 and 26), and five more list it in a pair, as in bug 1. With Linux on 87% of the machines whatever their `d`, none of the 60 lists it.

### For the owner to decide
I saw each of these. None is counted as a bug, since most are in NOTES.md or the ticket.
- **An innocent common attribute can come first.** Versions A and B each have 3,000 sick and 27,000 healthy machines, all on Linux. Version C has 20,000 healthy ones on Linux, and 20,000 on BSD. The list is `os=linux`, `version=A`, `version=B`. NOTES.md lets a broad attribute come before the causes inside it, but SPEC.md says that being common isn't enough, and `1` gathers 20,000 machines that have nothing wrong.
- **`w` leaves out silent machines without saying so.** A tile with one silent and one healthy machine says `No sick machine in this tile`, so machines that went dark can't be saved for repair. This is the open question in NOTES.md.
- **A saved line can name a healthy machine.** If `b`, a line feed and `c` is sick, and `b?c` is healthy, the file has `b?c`. If both are sick, it has that line twice.
- **A failed or killed save can leave a file.** When the last sync fails, the message says `Can't write sick-1.txt`, but the whole file is there, and another `w` writes the same names to `sick-2.txt`. A `kill -9` during a save leaves a hidden `.sick-1.txt.….saving~` until the next save under that name.
- **A snapshot that's cut short in its last cell is accepted.** If health is the last column and the cut is just after the comma, that machine is counted as silent. Nothing warns that the last line had no end.
- **On 80 columns, a machine's details can lose the word `silent`,** as in `13,773 sick  71,941 healthy  14,286 s…`. The numbers were whole. NOTES.md only allows for cuts under 80 columns.

## 2027-01-07, a second look, at 3821759
Four more bugs, numbered on from those above, worst first. The code hasn't changed since that review.

I ran the built program on a terminal, and tried what that review didn't:
- **The ranking:** a cause that spans several values, an independent cause among stronger ones, ties, 12 to 150 racks that fail whole, and 40 fleets with random sickness, none of which got a suspect.
- **Keys and terminals:** keys typed during a ranking, each encoding of Home and End, a paste, eight terminal and color settings, and the menu and details with 33 attributes. Also Ctrl-Z with a resize, Ctrl-C, a hangup, and SIGTERM during a ranking.
- **Time:** 300 choices in a row took 23 s in all. The slowest start that I could make with about 60 columns and 100,000 machines took 8 s.
- **Reading:** spaces beside quotes, and the errors for an empty row and for an escape sequence after a cell of two lines.

### Bug 3: the common, innocent attribute is the only suspect, and the real cause is never shown
**Input:** these 100,000 machines, all in one rack. It's case 1 of the ticket in 9c401d4, with the new version under two names.

| version | os | sick | healthy |
|-|-|-|-|
| 2.0 | linux | 4,000 | 36,000 |
| 2.1 | linux | 4,000 | 36,000 |
| 1.9 | linux | 0 | 1,500 |
| 1.9 | bsd | 0 | 18,500 |

**Right answer:** `version=2.0` and `version=2.1`, and not `os=linux`, by rule 7 in NOTES.md. The snapshot clearly tells them apart: all 1,500 Linux machines on 1.9 are healthy, where about 150 would be sick if Linux were to blame (G is 313). That's the evidence by which the ticket called Linux innocent.

**What it did:** it listed `1 os=linux`, and nothing else. After `1i`, it said `Nothing separates the sick from the healthy better than luck would`, and no sick machine was left outside the block. With both versions named 2.0, it rightly lists just that.

This is worse than the first item for the owner above, where the versions still followed. NOTES.md lets a broad attribute come *before* the causes inside it, but here it replaces them. I also drew 12 random fleets with four bad versions, all on Linux, and a good one that's 10% Linux. `os=linux` was first in all 12, and alone in 11.

### Bug 4: an Esc typed during a ranking is lost with the next key, so `w` saves another tile
**Input:** what this prints. Press `1`, `+`, Esc, `l` and `w`, 0.1 s apart. The choice took 0.4 s here, and Esc and `l` both have to come before it ends.

    print("machine,health,building,row,rack,version", *[f"c{c}" for c in range(56)], sep=",")
    for i in range(100000):
        health = "sick" if i % 10 < 2 else "ok"
        print(f"m{i},{health},b{i // 25000},r,k,{i % 10}" + ",x" * 56)

**Right answer:** Esc zooms out and `l` moves to `rest of b0`, so the file has m1, m11, m21 and so on. That's what happens with `-` in place of Esc at the same speed, or with the keys a second apart.

**What it did:** it ignored both Esc and `l`, and saved `#1 version=0 › b0`: m0, m10, m20 and so on, in 3 runs of 3. The line below the wall names that tile, but the message is the same, `Wrote 2,500 sick machines to sick-1.txt`. On a fleet whose ranking takes seconds, an Esc and a `w` typed 0.4 s apart were both lost.

### Bug 5: a real cause that's independent of the stronger ones is left out
**Input:** these 100,000 machines, all in one rack.

| version | disk | sick | healthy | rate |
|-|-|-|-|-|
| each of A, B, C and D | bad | 19 | 81 | 19% |
| each of A, B, C and D | good | 1,990 | 17,910 | 10% |
| E | bad | 2 | 98 | 2% |
| E | good | 199 | 19,701 | 1% |

**Right answer:** the four versions, and then `disk=bad`. It about doubles the rate in every version, and is far beyond luck (G is 29, where the program asks for 8.6). README.md leaves such a suspect out if it only stands out by overlapping stronger ones, but every version has exactly the same share of bad disks.

**What it did:** it listed only the four versions. `disk=bad` didn't appear after any key of `1111i` either. With every machine's version changed to A, it's listed first.

### Bug 6: a space beside a quoted cell gets the whole snapshot refused
**Input:**

    machine, health, building, row, rack, vendor
    web1, sick, n, r1, k1, "Dell, Inc."

**Right answer:** one machine, whose vendor is `Dell, Inc.`, since NOTES.md says that spaces around a cell are ignored.

**What it did:** it refused the file, saying `an unquoted cell contains a quote, on line 2`, and told me to put the cell in quotes. A space after a closing quote is refused too. This is minor, since no wrong answer is given.

### For the owner to decide
I saw each of these, and don't count them as bugs.
- **A value that spares its machines isn't found.** With 19 versions of 500 sick and 4,500 healthy machines each, and a patched one with 5,000 healthy, it says `Nothing separates the sick from the healthy better than luck would`. The patched version does, with a G of 1,025.
- **Racks that fail whole make innocent attributes look guilty.** With 12 of 2,500 racks failing at random, a pair such as `feed=171 + vendor=a` came first in 2 of 6 fleets. With 150, something other than a rack came first in all 6.
- **Ties with the best can fill the list.** If each half of the best pair is in three columns that agree, those nine pairs are the whole list. A separate failed feed, with 500 of the 1,400 sick machines, isn't in it.
- **A tie for second place shows only its first column.** If `feed=f7` and `switch=s7` have the same machines, and an unrelated cause is stronger, only the feed is listed, though the switch is as likely to blame.
- **Long names lose the part that differs.** The grouping menu showed each of 30 columns as `label.topology.kubernetes.exam…`. On 80 columns, a machine's details show `image=registry.example.net/platform/base-image…`, without its version.
