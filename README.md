# Fleet Failure Wall

Fleet Failure Wall helps you find out what the sick machines in a data center have in common. It reads a snapshot of a fleet, and draws it in the terminal as a wall that you can zoom into, even with a hundred thousand servers. Beside the wall, it ranks the *suspects*, which are the values, or pairs of values, that best separate sick machines from healthy ones. You choose a suspect to gather its machines in one place, and can then save the sick ones' names for repair.

Sick machines are red, and healthy ones are gray. A machine that didn't report is *silent*, and is blue.

It's proved that every machine has exactly one place on the wall, and that the counts for each group and each suspect are exact. It's only tested that the screen draws them rightly, and that the ranking finds the real causes. The last two sections have the details.

## An example
Run these commands in the project's folder. They build the program, write a snapshot of nine machines, and open it.

```sh
stet build
cat > fleet.csv <<'EOF'
machine,health,building,row,rack,feed,version
web1,sick,north,r1,k1,A,2.0
web2,healthy,north,r1,k1,B,1.9
web3,sick,north,r1,k2,B,2.0
web4,healthy,north,r1,k2,A,1.9
web5,sick,south,r1,k1,A,2.0
web6,healthy,south,r1,k1,B,1.9
web7,sick,south,r1,k2,B,2.0
web8,healthy,south,r1,k2,A,1.9
web9,,south,r1,k2,A,2.0
EOF
tmp/main fleet.csv
```

On a small terminal without colors, the screen looks like this. Here `#` stands for red, `·` for gray and `?` for blue, and `◆` is the selected machine.

```text
9 machines  4 sick  4 healthy  1 silent  by building
north                   south                    Suspects
2 sick  2 healthy       2 sick  1 silent          rate    sick healthy  silent
###### ······ ######    ###### ······ ######     1 version=2.0
##◆### ······ ######    ###### ······ ######      100%       4       0       1
###### ······ ######    ###### ······ ######
······                  ······ ??????
······                  ······ ??????
······                  ······ ??????
······                  ······ ??????

north  2 sick  2 healthy  0 silent
◆ web1 sick in north/r1/k1
arrows  +/- zoom  1-9 explain  i inside  u undo  g group  n sick  ? help  q quit
```

The wall is on the left. It's divided into *tiles*, each of which is one group of machines under its name. These two tiles are the buildings, and the line below the wall counts the selected one. The panel on the right has only one suspect, `version=2.0`, with 4 sick machines, 0 healthy and 1 silent.

1. Press `1` to choose that suspect. All of its machines, whatever their health, gather into a *block*, which has a tile of its own. The line below the wall now reads `#1 version=2.0  4 sick  0 healthy  1 silent`. The machines that are in no block are the *leftovers*. They're ranked in turn, but here none of them is sick.
2. Press `w` to save the selected tile's sick machines. The bottom line says `Wrote 4 sick machines to sick-1.txt`.
3. Press `q` to quit, and run `cat sick-1.txt` to see the list.

```text
web1
web3
web5
web7
```

For a larger example, run `tmp/main --demo`. It makes up a fleet of 100,000 machines with four faults, and pressing `1` four times gathers them all.

## Keys

| Key | What it does |
|-|-|
| Arrows or `h` `j` `k` `l`, PgUp, PgDn, Home, End | Move between tiles |
| `+` or Enter, `-` or Esc | Zoom in or out: buildings, rows, racks, machines, one machine's attributes |
| `1` to `9` | Gather the ranked machines that have that suspect into a block |
| `i`, `o` | Rank inside the selected machine's block, or turn the ranking outward |
| `x` | Release the ranked block: keep its inner blocks, and let the rest go |
| `u` | Undo the last choice or release |
| `g` | Regroup by rack, power feed, version or any other attribute |
| `n`, `N` | Select the next or previous sick machine |
| `w` | Write the selected tile's sick machines to a new file |
| `[`, `]` | Scroll the suspects |
| `?`, `q` | Help, quit |

## Your own snapshot
A snapshot is a CSV file in UTF-8. It needs the columns `machine`, `health`, `building`, `row` and `rack`, in any order, and every other column is an attribute, such as a power feed or a software version. Health is `healthy` or `ok`, `sick` or `unhealthy`, or for a machine that didn't report, `silent`, `unreported` or nothing.

Spaces at either end of a cell's text are ignored, even inside quotes. A space outside a cell's quotes, as in `k1, "Dell, Inc."`, gets the whole snapshot refused.

A snapshot that's cut short in its last cell is accepted, with no warning. If that leaves the last machine's health empty, it counts as silent.

## The ranking
The *ranked machines* are the whole fleet at first, and then the leftovers or the block that you look inside. The ranking scores each value by *G*, the statistic of a G-test. G grows with how much more often the value's machines are sick than the rest, and with how many machines show that. Suspects go in order of G, and are nine at most. Silent machines are counted beside each suspect, but don't affect its rank.

First the program finds the *candidates*. A value or a pair is one if it *beats luck*, which means that its G is higher than luck would give among so many values. Each half of a pair also has to narrow the other down.

Then the candidates take turns, strongest first. One that *matters* joins the list, and takes out those that then no longer do. This goes on until a whole round gives no new list, or the list is full after two rounds. A suspect matters for any of four reasons:
1. It's the best candidate, or one of its *rivals*, whose G is at most 10 below.
2. It stands out among machines that are alike in all the other listed suspects, stronger or weaker. A rack on a failed feed doesn't, for one. Its machines are compared with the rest in each group of alike machines. They have to beat luck in all the groups taken together, where a healthier group counts against a sicker one, or else in one group alone, by a wider margin.
3. It stands out in the same way from just the *unsuspected* values of its attribute, which are those that don't beat luck in the whole ranking. That takes twice the evidence. It's there because several bad values of one attribute, such as two versions, could hide each other.
4. It's a pair whose halves are both listed, it has a higher G than one of them, and it's clearly sicker than their two rates added up, where the snapshot gives those.

The list isn't always right:
- A broad attribute may come before the narrow causes inside it, even if it's innocent. If causes in *different* columns make up nearly all of it, at about the same rate, it can still take their place.
- Causes that are each on about half of the fleet or more have a higher G in pairs. With many of them, those pairs may be listed in their place, even with an innocent half.
- With more causes than fit, an innocent attribute may stand in for one that isn't listed. A pair that's weaker than all of a full list isn't tried.
- A suspect that the others cover almost wholly is left out, since too few machines remain to show that it matters.
- A value that spares its machines, such as the one patched version, isn't a suspect.
- Each machine counts as separate evidence, so racks that fail whole can put something that they share by chance first.
- Ties with the best can fill the list, and so leave no room for a separate cause. A tie further down shows only its first column, as when a feed and a switch have the same machines.
- A very small fleet may have no suspects, since luck could explain any pattern in it.

## Inside a block
`i` ranks the block that owns the selected machine as if its machines were the leftovers, under the heading `Suspects in #1`. Choosing there makes the inner blocks #1.1, #1.2 and so on, to any depth. A block *owns* those of its machines that are in none of its inner blocks, and their tile is `rest of #1`. `o` turns the ranking outward again.

Once the inner blocks have the machines to blame, `x` releases the block. Its own machines go to the first later block that will have them, or else to the block around it or the leftovers. `u` takes back the latest choice or release, wherever it was made. `i` and `o` aren't steps to undo.

Under Explained, the panel counts each block with its inner blocks. Those follow it, and then comes `Rest of #1` with the counts of its own machines, or `Rest of #1 released`.

## Saving machines for repair
`w` writes the sick machines of the tile that's counted below the wall, whichever ranking is shown, or in a machine's details just that one. Healthy and silent machines are left out, and if none is sick, no file is made. The bottom line says what happened, until the next key. The wall, the selection and the ranking stay as they are.

The file is the first of `sick-1.txt`, `sick-2.txt` and so on that doesn't exist at that moment, in the folder that you started in. It has one whole name on each line, in the wall's order. A line feed or carriage return in a name becomes `?`, even if that makes it look like another name.

## Fine points of the screen and the keys
A tile shows its machines as *dots*, and one dot may stand for many. It's red if any of them is sick, and brighter if more are. With fewer than 256 colors, or with NO_COLOR, the dots are marks, as in the example. The selection is then `◆` on a sick cell, `◈` on a silent one and `◇` on a healthy one.

A name that's too long for its tile loses the whole words that all the names on that page start and end with, as in `…0017…`. If it's still too long, or is alone on its page, it loses its middle. So two headings can still look alike. Select a tile to read more of its name below the wall.

The grouping menu cuts long names. On 80 columns, a machine's details can lose the end of a value, or the word `silent`.

You needn't wait for a ranking, since keys do the same however quickly you type them. The exception is Esc and then `[` or `O`, which is how a terminal's own codes begin. If those arrive within 50 ms, or both during one ranking, they're read as a code, along with the keys that would end it. No key uses Alt, so Alt with a key may act as Esc and then that key.

## What's proved
These are proved of the program's steps, and of the numbers and colors that they work out. That each key takes the right step, and that the results are printed and painted in the right places, is only tested.

The wall:
- Every machine has exactly one place in every arrangement. It's in exactly one tile at each zoom, and in exactly one of that tile's dots.
- Zooming, regrouping, looking inside or outward, choosing, releasing and undoing don't change which machine is selected. Its tile is on the page that's shown, and fits in the wall's area, even if that's one cell.
- Each zoom, in or out, stops at the next level that has several tiles, or else at the last level in that direction.
- When a group's tiles take several pages, those pages together have each of its machines once, on a screen of any size.
- The sick, healthy and silent counts are exact for every tile, dot and suspect, for every block with and without its inner blocks, and for the leftovers. The counts in a machine's details are only tested.

Blocks:
- Choosing a suspect adds one block, directly inside the ranked one if there is one. It gets exactly the ranked machines that have the suspect, and no other machine changes blocks.
- `x` releases the ranked block if it has an inner block, and otherwise does nothing. All of that block's own machines leave it, and no other machine changes blocks. Where they go is only tested.
- A block's number never changes, and no two blocks have the same one.
- Undoing takes back the latest choice or release, so every machine is back in the block that it was in, or the leftovers. It also brings back the ranking that the step was made from.
- Zoomed all the way out, a block's own machines are one tile, with nothing else in it. The other tiles have only leftovers, with one tile for each value of the attribute that was chosen for grouping.

The ranking:
- After every change, the ranking is worked out from exactly the ranked block's own machines, or the leftovers.
- `i` turns the ranking to the selected machine's block, or to the leftovers if it's in none. `o` and `x` turn it to the nearest block around that isn't released, or else to the leftovers.
- `i` and `o` change nothing else. Moving, zooming and regrouping change neither the ranking nor what there is to undo.
- Among the ranked machines, those that have a listed suspect are sick more often than the others. This is checked on every ranking, by a proved recount, and the program panics if a suspect fails it. An innocent attribute that overlaps a real cause can pass this check, so leaving those out is only tested, as are finding the real causes and their order.

Colors and marks:
- A dot is red if any of its machines is sick, gray if all are healthy, and otherwise blue.
- Every red has a contrast of at least 2 to 1 against the gray, and the gray has at least 1.5 to 1 against black. That's as WCAG defines contrast, in the standard 256-color palette.
- Where two dots share one mark, it's a sick mark if either is sick, and never the healthy mark if either is silent.
- The selection's diamond shows the health of the cell that it covers.

Saving:
- The machines that `w` picks to save are exactly the selected tile's sick ones, each once and in the wall's order, and there are as many as the tile's count of sick machines. If a file is made, it has that many lines, whatever the names are. That `w` does make the file, and that its lines are those names in that order, is only tested.
- The program changes the disk only when saving a tile, and only through the standard library's call that refuses a name that's taken. That this call leaves the old file alone is only tested. On a disk with neither hard links nor an exclusive rename, such as some shared folders, it could replace a file that another program makes in the same instant.

The proofs begin from the fleet as it was read, use the program's own test of whether a machine has a suspect's attributes, and cover the calls that don't panic. Indexes and arithmetic that the compiler couldn't prove safe are checked at run time.

## What's only tested
These are checked on examples and on generated inputs, so a rare case could still be wrong.
- Tests cover reading snapshots, the order of the groups, which machines are in each building, row and rack, and which have a suspect's attributes.
- The blocks are compared with a plain tree, on generated choices, releases and undos. That covers where released machines go, the blocks' numbers, the names and order of their tiles, and the panel's headings and order.
- The whole list of suspects, with its order, is compared with a plain search, on generated fleets and their leftovers. Random sickness seldom gets a suspect. On generated fleets with two real causes, only a close rival of the best follows once both are listed.
- Other generated fleets check that real causes are listed and innocent attributes aren't. They have up to six causes with innocent columns that overlap one, a cause that's spread over several versions, or up to twelve bad values inside a broad one.
- On generated fleets, every pixel of the wall at rest is compared with its machines, in color and in marks, and every count on the screen is recounted. While the red dots fly to a new block, only healthy machines look healthy.
- Paging draws every tile once, with walls of up to 400 by 120 cells.
- The tiles' headings are compared with a plain version, on generated names. On 80 columns, long names leave room for the counts, the page number and the selected machine's health.
- Tests cover the saved file's name and the messages, and that `w` changes nothing else on the screen. A saved file is whole or absent when the disk fails or the program is killed, and two programs that save at once get a file each.
- Generated keys leave the same screen and save the same files, whether they're typed all at once or slowly.
- On 100,000 machines, `i`, `o` and `x` are about as quick as a choice that leaves most of the fleet to rank. Many columns that agree don't make the ranking much slower, and twelve broad causes take at most ten times as long as one.
- Tests also cover the animation, what each key does, the choice between color and marks, and the example above.
