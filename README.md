# Fleet Failure Wall

A zoomable wall of a hundred thousand servers, in the terminal. It ranks the attributes, and pairs of attributes, that best separate sick machines from healthy ones. Choose one, and its red specks gather into a block. Then the leftovers are ranked in turn. You can also go on asking inside a block, and then let its innocent machines go.

    stet build
    tmp/main --demo       # a made-up fleet with four faults. Press 1 four times
    tmp/main fleet.csv    # your own snapshot

| Key | What it does |
|-|-|
| Arrows or `h` `j` `k` `l`, PgUp, PgDn, Home, End | Move between tiles |
| `+` or Enter, `-` or Esc | Zoom in or out: buildings, rows, racks, machines, one machine's attributes |
| `1` to `9` | Gather the ranked machines that have that suspect into a block |
| `i`, `o` | Rank inside the selected machine's block, or turn the ranking outward |
| `x` | Release the ranked block: keep its inner blocks, and let the rest go |
| `u` | Undo the last choice or release |
| `g` | Regroup by rack, power feed, version or any other attribute |
| `n`, `N` | Select the next or previous sick machine |
| `w` | Write the selected tile's sick machines to a new file |
| `[`, `]` | Scroll the suspects |
| `?`, `q` | Help, quit |

Red is sick, gray is healthy, and blue is *silent*, which means that the machine didn't report. A dot may stand for many machines. It's red if any of them is sick, and brighter if more are. With fewer than 256 colors, or with NO_COLOR, the dots are marks such as `#`, `·` and `?`, and the selection is `◆` on a sick cell, `◈` on a silent one and `◇` on a healthy one.

A name that's too long for its tile loses the whole words that all the names on that page start and end with, as in `…0017…`. If it's still too long, or is alone on its page, it loses its middle. So two headings can still look alike. Select a tile to read more of its name below the wall.

## A snapshot

    machine,health,building,row,rack,feed,version
    web1,sick,north,r1,k1,A,2.0
    web2,healthy,north,r1,k1,B,1.9
    web3,sick,north,r1,k2,B,2.0
    web4,healthy,north,r1,k2,A,1.9
    web5,sick,south,r1,k1,A,2.0
    web6,healthy,south,r1,k1,B,1.9
    web7,sick,south,r1,k2,B,2.0
    web8,healthy,south,r1,k2,A,1.9
    web9,,south,r1,k2,A,2.0

It's CSV in UTF-8. The first five columns are required, in any order, and every other column is an attribute. Health is `healthy` or `ok`, `sick` or `unhealthy`, or for a machine that didn't report, `silent`, `unreported` or nothing.

## The ranking
A suspect's machines have to be sick more often than the rest, by more than luck would give among so many values (a G-test). Each half of a pair has to narrow the other down. A suspect that only stands out because it overlaps stronger ones, such as a rack on a failed feed, is left out, unless its G statistic is at most 10 below the best one's. Silent machines are counted beside each suspect, but don't affect its rank.

## Inside a block
`i` ranks the block that owns the selected machine as if its machines were the leftovers, under the heading `Suspects in #1`. Choosing there makes the inner blocks #1.1, #1.2 and so on, to any depth. A block's *own* machines are those in none of its inner blocks, and their tile is `rest of #1`.

Once the inner blocks have the machines to blame, `x` releases the block. Its own machines go to the first later block that will have them, or else to the block around it or the leftovers. Explained counts each block with its inner blocks, and then its own machines under `Rest of #1`.

## Saving machines for repair
`w` writes the sick machines of the tile that's counted below the wall, or in a machine's details just that one. Healthy and silent machines are left out, and if none is sick, no file is made. The bottom line says what happened, until the next key.

The file is the first of `sick-1.txt`, `sick-2.txt` and so on that doesn't exist, in the folder that you started in. It has one whole name on each line, in the wall's order, with `?` for a line feed or carriage return in a name.

## What's proved
- Every machine has exactly one place in every arrangement. A place is in exactly one group at each zoom, and a tile's machine is in exactly one of its dots.
- Zooming, regrouping, looking inside or outward, choosing, releasing and undoing don't change which machine is selected. Its tile is on the page that's worked out for the screen, and fits in the wall's area, even if that's one cell.
- Each zoom, in or out, stops at the next level that has several tiles, or else at the last level in that direction.
- The pages of a group's tiles together show each of its machines once, on a screen of any size, whichever tile is selected. Drawing those tiles is only tested.
- Choosing a suspect adds one block, directly inside the ranked one if there is one. It gets exactly the ranked machines that have the suspect, and no other machine moves.
- A release happens just when a block with an inner block is ranked. It moves all of that block's own machines, and no others. Where they go is only tested.
- No step changes a block's number, and no two blocks have the same one.
- Undoing brings back the blocks as they were before the latest choice or release, and the ranking that it was made from, so every machine is back where it was.
- `i` turns the ranking to the selected machine's owner. `o` and a release turn it to the nearest block around that isn't released, or else to the leftovers. `i` and `o` change nothing else, and moving, zooming and regrouping change neither the ranking nor what there is to undo.
- A block's own machines are one group of the wall, with nothing else in it. The other groups have only leftovers, with one group for each value of the attribute that was chosen for grouping.
- After every change, the ranking is the search's answer for exactly the ranked block's own machines, or the leftovers. What the search finds is only tested.
- Among the ranked machines, a greater share of the sick than of the healthy have each listed suspect. This is checked on every ranking, by a proved recount, and the program panics if a suspect fails it.
- The sick, healthy and silent counts are exact for every tile, dot and suspect, for every block with and without its inner blocks, and for the leftovers. Printing them is only tested, and so are the counts in a machine's details.
- Every machine of a page's tiles is in a dot. A dot's counts give a sick shade just when it has a sick machine, and the healthy shade just when it has no sick or silent one.
- In color, each half of a cell is red, blue or gray just when its shade is sick, silent or healthy, going by which of red and blue is strongest in the standard 256-color palette. In that palette, every sick shade has a contrast of at least 2 to 1 against the healthy one, as WCAG defines it, and the healthy one has at least 1.5 to 1 against black. With marks, a cell with a sick half gets a sick mark, and one with a silent half never gets the healthy mark. The selection's diamond shows the health of the shade that it covers. Painting each dot and the diamond into the right cells is only tested.
- The machines that `w` saves are exactly the selected tile's sick ones, each once and in the wall's order, and there are as many as the tile's count of sick machines. The file has one line for each, whatever their names are. That each line spells its name is only tested.
- The program changes the disk only when saving a tile, and only through the standard library's call that refuses a name that's taken. That this call leaves the old file alone is only tested. On a disk with neither hard links nor an exclusive rename, it could replace a file that another program makes in the same instant.

The proofs begin from the fleet as it was read, use the program's own test of whether a machine has a suspect's attributes, and cover the calls that don't panic. Indexes and arithmetic that the compiler couldn't prove safe are checked at run time.

## What's only tested
- Reading snapshots, the order of the groups, and that each building, row and rack has the right machines.
- Which machines have a suspect's attributes.
- Where released machines go, the blocks' numbers, the names and order of their tiles, and the panel's headings and order. These are compared with a plain tree of blocks, on generated choices, releases and undos.
- That on 100,000 machines, `i`, `o` and `x` are about as quick as a choice that leaves most of the fleet to rank.
- That paging draws every tile once, with walls of up to 400 by 120 cells.
- Which suspects are listed, and in what order. The whole list is compared with a plain search, on generated fleets and their leftovers. Random sickness seldom gets a suspect, and once a fleet's real causes are listed, only a close rival of the best can follow.
- The screen. On generated fleets, every pixel of the wall at rest is compared with its machines, in color and in marks, and every count is recounted. While the specks fly, only healthy machines look healthy.
- The tiles' headings, which are compared with a plain version on generated names.
- That long names leave room for the counts, the page number and the selected machine's health on 80 columns.
- That many columns which agree don't make the ranking much slower.
- The saved file's name, the messages, and that `w` changes nothing else on the screen.
- That a saved file is whole or absent when the disk fails or the program is killed, and that two programs that save at once get a file each.
- The animation, the keys, and the choice between color and marks.
