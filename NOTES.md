# Notes

## Open questions
- The spec gives no snapshot format. This program reads a CSV file with a line for each machine.
- The spec doesn't say what "best separate" means. This program asks how much better a machine's health can be predicted once you know whether it has the attribute.
- Should a broad attribute come before the narrow causes inside it? If 8 firmwares are half sick, and all run on the Linux that 60% of the fleet has, `os=linux` is first and the firmwares follow. Choosing it takes them all into one block, though the other Linux machines are as healthy as the rest. The alternative is to leave out a suspect that the narrower ones account for. That would also drop `vendor=dell` when 8 Dell racks fail.
- Should a near copy of the best suspect be listed when the snapshot can tell them apart? If `version=new` is on 80% of the fleet and is the only cause, an `os=linux` that adds 1,500 healthy machines to it is listed second, by the nine-tenths rule below. The alternative is to list it only if luck could explain the difference.
- Where does a group go if none of its machines reported? It's sorted among those with no sick machine, so a rack that went dark may be many pages in. The alternative is to put it before them.
- Do the faintest specks have to show for someone who can't see red? A dot that's under 3% sick is a dark red, about as bright as the healthy gray. NO_COLOR gives marks in its place. The alternative is a brighter red, with less range left to show the rate.
- Should long names be told apart on the tiles? A heading is cut at its end, after as few as 20 columns, so hosts with a long prefix all look the same until they're selected. The alternative is to leave out the part that they share.

## Rules that must always hold
1. Every machine appears exactly once, however the wall is arranged.
2. The machine that I selected stays selected and in view when I zoom, rearrange or resize.
3. Nothing is ranked just because most machines have it. Its machines have to be sick more often than the others.
4. A machine that didn't report is never counted as healthy or as sick.
5. Choosing an explanation gathers exactly its machines that weren't explained yet, and the next ranking is about the leftovers alone.
6. A sick machine never looks healthy, however far out I zoom.

## Other rules
- A snapshot is refused whole, with the reason, if it has an unknown health, a repeated or empty machine name, a missing or unnamed column, or no machines. The exit code is 1.
- Spaces around a cell are ignored, and so is the case of column names and of health. An empty attribute is a value of its own, shown as (blank).
- A row belongs to its building and a rack to its row, so racks in different rows may share a name.
- Names sort with their numbers by value, so r9 is before r10. A `slot` column orders the machines in a rack.
- Buildings are in order of name. Any other grouping puts the highest rate of sickness first.
- A rate of sickness is a share of the machines that reported.
- Moving to a tile selects its first sick machine, or its first machine if none is sick.
- Zooming passes over a level that would show a single tile, except for the outermost.
- Rearranging zooms all the way out. Choosing a suspect also goes back to grouping by building, so that the new block is near the selection.
- A block has all of its suspect's unexplained machines, including healthy and silent ones.
- Below the wall, long names give way to the counts and the health. A path loses its outer names first.
- The wall needs 5 rows. With fewer than 80 columns, counts may be cut off, with an ellipsis, and the silent one goes first.
- Tiles on a page are the same size, however many machines they hold.
- For 0.6 s after the wall is rearranged, the red specks are on their way, and their places are empty. The selected machine's dot doesn't fly.
- The selection's diamond covers one cell of the wall, and shows the health of the worst machine there.
- A suspect that only overlaps stronger ones is still listed if it has at least nine tenths of the best one's G statistic.
- Each new ranking is shown from its top.
- The screen waits for each ranking, whose time grows with the square of the number of columns. That's some seconds for 100,000 machines with 60 columns.
- At most nine suspects are listed. A very small fleet may have none, since luck could explain any pattern in it.
