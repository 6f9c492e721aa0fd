# Notes

## Rules that must always hold
1. Every machine appears exactly once, however the wall is arranged.
2. The machine that I selected stays selected and in view when I zoom, rearrange or resize.
3. A machine that didn't report is never counted as healthy or as sick. Where groups are sorted by sickness, one that didn't report never comes after one that's wholly healthy.
4. A sick machine never looks healthy, however far out I zoom. In color, a sick dot differs from a healthy one in brightness, and not only in hue.
5. Nothing is ranked just because most machines have it. Its machines have to be sick more often than the others.
6. An attribute isn't listed just because its machines overlap a real cause's, where the snapshot clearly tells the two apart. Except for the best and its rivals, no suspect is listed that the other listed ones, stronger or weaker, clearly account for.
7. A cause isn't left out as a mere overlap with stronger suspects, where the snapshot clearly shows that it matters among machines that are alike in those.
8. A ranking is about exactly the machines that its heading names, the leftovers or a block's own, and every count is of the machines that are there now. Choosing a suspect gathers exactly the ranked machines that have it, and the ranking stays where it was. Neither a choice nor a release moves a machine that wasn't ranked.
9. Undoing puts every machine back in the block that it was in, or the leftovers.
10. A saved file has only machines of the selected tile, each once.
11. Saving never changes a file that's already there.
12. Keys do the same however quickly I type them, except where they spell a terminal's own code.

## Other rules
These are the ones that neither SPEC.md nor README.md gives.

Snapshots:
- A snapshot is refused whole, with the reason, if it has an unknown health, a repeated or empty machine name, a missing or unnamed column, or no machines. The exit code is 1.
- The case of column names and of health is ignored. An empty attribute is a value of its own, shown as (blank).
- A row belongs to its building and a rack to its row, so racks in different rows may share a name.

The wall's order:
- Names sort with their numbers by value, so r9 is before r10. A `slot` column orders the machines in a rack.
- Buildings are in order of name. Any other grouping puts the highest rate of sickness first. The groups with no sick machine follow, with the highest share of silent machines first. Ties are in order of value.
- A rate of sickness is a share of the machines that reported.
- A machine tries the outermost blocks in order, enters the first whose attributes it has, and tries the inner blocks there likewise. It can't stay in a released block, so it goes on to the blocks after that one.
- The blocks' tiles come before the leftovers, and each follows those of its inner blocks. A released block has none. A block with inner blocks has a name like `rest of #1 kernel=new`.

Moving around:
- Moving to a tile selects its first sick machine, or its first machine if none is sick.
- Rearranging zooms all the way out. Choosing a suspect or releasing a block also goes back to grouping by building, so that the blocks are near the selection.
- Each new ranking is shown from its top. An `i` or `o` that stays on the same ranking doesn't scroll it.
- The screen waits for each ranking, whose time grows with the number of machines ranked, and with the square of the number of columns. That's some seconds for 100,000 machines with 60 columns.

The screen:
- The wall needs 5 rows. With fewer than 80 columns, counts may be cut off, with an ellipsis, and the silent one goes first.
- Tiles on a page are the same size, however many machines they hold.
- In color there are three reds: for a dot that's under 10% sick, under 50%, and the rest.
- The selection's diamond covers one cell of the wall, and shows the health of the worst machine there.
- For 0.6 s after the wall is rearranged, the red specks are on their way, and their places are empty. The selected machine's dot doesn't fly.
- Below the wall, long names give way to the counts and the health. A path loses its outer names first.
- A heading that would be left with nothing, since its page shares all of its name, loses its middle instead. A shared start or end with no word in it, such as the blocks' #, is kept.
- In the panel, a block's number wraps if it's too long, and is never cut off.
- A line break in a name or a value is shown as ?.

Saving:
- `w` isn't a step to undo, and does nothing while the help or the grouping menu is open.
- Each line of the file ends with a line feed. A folder or a link takes up a file's name too.
- The file appears whole or not at all, since part of a name could be another machine's. No other file is left behind, except that a kill or a failing disk during a save may leave a hidden one, which the next save under that name removes. If the disk fails at the last step, the whole file may be there though the message says `Can't write`.
- The message is like `Wrote 1,200 sick machines to sick-1.txt` (`1 sick machine` for one), or is `No sick machine in this tile`, or `Can't write sick-1.txt: ` and the reason. Even a key that has no job ends it.
