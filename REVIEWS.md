# Reviews

## 2027-01-07, at 74ab708
Two bugs, both in the ranking. I found none in saving, reading or drawing.

I ran the built program on a terminal, and tried:
- **Saving:** about 1,150 saves among random moves, groupings, choices, releases and undos, each checked against the snapshot and the tile's count. Also keys typed in a burst, names taken by links, folders and pipes, 20,000 files already there, a folder that's unwritable, renamed or removed, failing syncs, and a kill during a save.
- **Reading:** a byte-order mark, CRLF, bad quotes, repeated columns, the same content twice, and a file that's cut short, replaced, linked or piped.
- **The screen:** wide, combining and control characters, values of 70,000 characters, and resizing from 1 by 1 to 200 by 60. Nothing panicked.
- **The ranking:** fleets of 100,000 machines with one to six known causes, pairs, a triple, columns that agree and columns of unique values.

### Bug 1: an innocent attribute is paired with one real cause, and listed ahead of the other
**Input:** these 100,000 machines, all in one rack.

| version | firmware | os | sick | healthy | rate |
|-|-|-|-|-|-|
| new | new | linux | 2,000 | 2,000 | 50% |
| new | old | linux | 3,600 | 8,400 | 30% |
| new | old | bsd | 1,200 | 2,800 | 30% |
| old | new | linux | 3,200 | 12,800 | 20% |
| old | old | linux | 0 | 48,000 | 0% |
| old | old | bsd | 0 | 16,000 | 0% |

**Right answer:** `version=new` and `firmware=new`, and nothing with `os`. With the same version and firmware, Linux and BSD machines are sick at exactly the same rate. Linux only overlaps the new firmware, and rule 7 in NOTES.md says that this isn't enough where the snapshot clearly tells the two apart. Nor is the pair a close rival of the best, since its G is 9,780 against 12,504.

**What it did:** it listed `1 version=new`, `2 version=new + os=linux` and `3 firmware=new`. That tells the engineer that the new version is worse on Linux. Choosing it leaves the version's 1,200 sick BSD machines out of the block, and so out of what `w` saves there.

It's common. I drew random fleets in which each cause is on a fifth of the machines, and Linux is on 99% of the weakest cause's machines and 70% of the others. A suspect with `os` was listed in 7 of 12 fleets with two causes, and in all 12 with three.

### Bug 2: the attribute that most machines have is listed after all of the real causes
**Input:** what this prints. Only `a`, `b`, `c` and `d` make machines sick. 87% of the machines have Linux, and a few more of those with `d=bad`.

    import random
    r = random.Random(2)
    print("machine,health,building,row,rack,os,a,b,c,d")
    for i in range(100000):
        bad = [r.random() < 0.2 for _ in range(4)]
        os = "linux" if r.random() < (0.95 if bad[3] else 0.85) else "bsd"
        chance = 0.01 + sum(p for p, b in zip([0.12, 0.115, 0.11, 0.105], bad) if b)
        health = "sick" if r.random() < chance else "ok"
        print(f"m{i},{health},b,r,k,{os}," + ",".join("bad" if b else "good" for b in bad))

**Right answer:** the four causes, and nothing else. Among machines with the same four values, Linux ones are a little *less* often sick than BSD ones: 8,742 of them are sick, where 8,756 would be even. README.md says that a suspect that only stands out by overlapping stronger ones is left out, unless its G is at most 10 below the best one's. This one's is 22, against 2,290. Rule 7 forbids it too.

**What it did:** it listed `a=bad`, `b=bad`, `c=bad`, `d=bad` and then `5 os=linux`.

Of the seeds 0 to 59, four list `os=linux` last (2, 5, 14 and 26), and five more list it in a pair, as in bug 1. With Linux on 87% of the machines whatever their `d`, none of the 60 lists it.

### For the owner to decide
I saw each of these. None is counted as a bug, since most are in NOTES.md or the ticket.
- **An innocent common attribute can come first.** Versions A and B each have 3,000 sick and 27,000 healthy machines, all on Linux. Version C has 20,000 healthy ones on Linux, and 20,000 on BSD. The list is `os=linux`, `version=A`, `version=B`. NOTES.md lets a broad attribute come before the causes inside it, but SPEC.md says that being common isn't enough, and `1` gathers 20,000 machines that have nothing wrong.
- **`w` leaves out silent machines without saying so.** A tile with one silent and one healthy machine says `No sick machine in this tile`, so machines that went dark can't be saved for repair. This is the open question in NOTES.md.
- **A saved line can name a healthy machine.** If `b`, a line feed and `c` is sick, and `b?c` is healthy, the file has `b?c`. If both are sick, it has that line twice.
- **A failed or killed save can leave a file.** When the last sync fails, the message says `Can't write sick-1.txt`, but the whole file is there, and another `w` writes the same names to `sick-2.txt`. A `kill -9` during a save leaves a hidden `.sick-1.txt.….saving~` until the next save under that name.
- **A snapshot that's cut short in its last cell is accepted.** If health is the last column and the cut is just after the comma, that machine is counted as silent. Nothing warns that the last line had no end.
- **On 80 columns, a machine's details can lose the word `silent`,** as in `13,773 sick  71,941 healthy  14,286 s…`. The numbers were whole. NOTES.md only allows for cuts under 80 columns.
