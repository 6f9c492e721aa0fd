# Notes

## Open questions
- The spec gives no snapshot format. This program reads a CSV file with a line for each machine.
- The spec doesn't say what "best separate" means. This program asks how much better a machine's health can be predicted once you know whether it has the attribute.

## Rules that must always hold
1. Every machine appears exactly once, however the wall is arranged.
2. The machine that I selected stays selected and in view when I zoom, rearrange or resize.
3. Nothing is ranked just because most machines have it. Its machines have to be sick more often than the others.
4. A machine that didn't report is never counted as healthy or as sick.
5. Choosing an explanation gathers exactly its machines that weren't explained yet, and the next ranking is about the leftovers alone.
6. A sick machine never looks healthy, however far out I zoom.
