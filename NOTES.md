# Notes

## Rules that must always hold
1. Every machine appears exactly once, however the wall is arranged.
2. The machine that I selected stays selected and in view when I zoom, rearrange or resize.
3. Nothing is ranked just because most machines have it. Its machines have to be sick more often than the others.
4. A machine that didn't report is never counted as healthy or as sick.
5. Choosing a suspect gathers exactly the ranked machines that have it. The ranking stays where it was, in the leftovers or in a block, and is then about what's still there.
6. A sick machine never looks healthy, however far out I zoom.
7. An attribute isn't listed just because its machines overlap a real cause's, where the snapshot clearly tells the two apart.
8. Where groups are sorted by sickness, one that didn't report never comes after one that's wholly healthy.
9. In color, a sick dot differs from a healthy one in brightness, and not only in hue.
10. Choosing or releasing inside a block moves only machines that it owned. A block's own machines are those in none of its inner blocks.
11. A ranking is always about exactly the machines that its heading names, and every count is of the machines that are there now.
12. Undoing puts every machine back in the block that it was in, or the leftovers.
13. A saved file has only machines of the selected tile, each once.
14. Saving never changes a file that's already there.
15. Keys do the same however quickly I type them, except where they spell a terminal's own code.
16. A cause isn't left out as a mere overlap with stronger suspects, where the snapshot clearly shows that it matters among machines that are alike in those.
17. Except for the best and its rivals, no suspect is listed that the other listed ones, stronger or weaker, clearly account for.

## Other rules
- A snapshot is refused whole, with the reason, if it has an unknown health, a repeated or empty machine name, a missing or unnamed column, or no machines. The exit code is 1.
- Spaces at either end of a cell's text are ignored, even inside quotes, but a space outside a cell's quotes gets the snapshot refused. The case of column names and of health is ignored. An empty attribute is a value of its own, shown as (blank).
- A row belongs to its building and a rack to its row, so racks in different rows may share a name.
- Names sort with their numbers by value, so r9 is before r10. A `slot` column orders the machines in a rack.
- Buildings are in order of name. Any other grouping puts the highest rate of sickness first. The groups with no sick machine follow, with the highest share of silent machines first. Ties are in order of value.
- A rate of sickness is a share of the machines that reported.
- In color there are three reds: for a dot that's under 10% sick, under 50%, and the rest.
- Moving to a tile selects its first sick machine, or its first machine if none is sick.
- Zooming passes over a level that would show a single tile, except for the outermost.
- Rearranging zooms all the way out. Choosing a suspect or releasing a block also goes back to grouping by building, so that the blocks are near the selection.
- A new block has all of the ranked machines that have its suspect, including healthy and silent ones.
- A machine tries the outermost blocks in order, enters the first whose attributes it has, and tries the inner blocks there likewise. It can't stay in a released block, so it goes on to the blocks after that one. A machine that no block keeps is a leftover.
- `i` ranks the own machines of the block that owns the selected machine, or the leftovers. `o` ranks the nearest block around the ranked one that isn't released, or the leftovers. Neither changes the wall, the zoom or the selection, and moving, zooming and regrouping don't change what's ranked.
- `x` releases the ranked block, and then turns outward as `o` does. It does nothing in the leftovers, or in a block with no inner block. No block's number ever changes.
- `u` takes back the latest choice or release, wherever it was made, and shows the ranking that it was made from. `i` and `o` aren't steps to undo.
- Each block that isn't released has one outermost tile, after those of its inner blocks. If it has any, its tile is named like `rest of #1 kernel=new`. Regrouping divides only the leftovers.
- Explained counts each block with its inner blocks. They follow it, and then comes `Rest of #1` with its own counts, or `Rest of #1 released`.
- In the panel, a block's number wraps if it's too long, and is never cut off.
- `w` saves the sick machines of the tile that's counted below the wall, whichever ranking is shown, and never its silent ones. In a machine's details, that tile is the one machine.
- A saved file has one whole name on each line, in the wall's order, and each line ends with a line feed. A line feed or carriage return in a name becomes ?, even if that makes it look like another name.
- The file is the first of `sick-1.txt`, `sick-2.txt` and so on that's free at that moment, in the folder that the program was started in. A folder or a link takes up a name too.
- The file appears whole or not at all, since part of a name could be another machine's. No other file is left behind, except that a kill or a failing disk during a save may leave a hidden one, which the next save under that name removes. If the disk fails at the last step, the whole file may be there though the message says `Can't write`.
- After `w`, the bottom line says `Wrote 1,200 sick machines to sick-1.txt` (`1 sick machine` for one), or `No sick machine in this tile` with no file made, or `Can't write sick-1.txt: ` and the reason. That stays until the next key, even one that has no job.
- `w` doesn't change the wall, the selection or the ranking, and isn't a step to undo. It does nothing while the help or the grouping menu is open.
- Below the wall, long names give way to the counts and the health. A path loses its outer names first.
- A heading that would be left with nothing, since its page shares all of its name, loses its middle instead. A shared start or end with no word in it, such as the blocks' #, is kept.
- A line break in a name or a value is shown as ?.
- The wall needs 5 rows. With fewer than 80 columns, counts may be cut off, with an ellipsis, and the silent one goes first.
- Tiles on a page are the same size, however many machines they hold.
- For 0.6 s after the wall is rearranged, the red specks are on their way, and their places are empty. The selected machine's dot doesn't fly.
- The selection's diamond covers one cell of the wall, and shows the health of the worst machine there.
- A broad attribute may come before the narrow causes inside it.
- Each new ranking is shown from its top. An `i` or `o` that stays on the same ranking doesn't scroll it.
- The screen waits for each ranking, whose time grows with the number of machines ranked, and with the square of the number of columns. That's some seconds for 100,000 machines with 60 columns.
- At most nine suspects are listed. A very small fleet may have none, since luck could explain any pattern in it.
