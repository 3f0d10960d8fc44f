# Notes

## Rules that must always hold
1. No call does more work than its allowance, whatever the numbers are, however long the list is and however the data changes.
2. A call with at least the minimum allowance gets closer to the end of the list or reports a refusal, so every list ends. Any allowance that README.md calls enough for whole rows is at least the minimum.
3. A shape covers exactly the pixels that its geometry says, however much of it is clipped, and a copy delivers its source as it was. A pixel of an image or a stencil takes the element under its center, from the data of the call that draws it.
4. With the data unchanged, pausing anywhere gives the same final pixels, for the same total of units, as running straight through, with or without whole rows, whatever other clients draw outside the rectangle meanwhile.
5. A client never changes a pixel outside its rectangle. Nor does it see one, whether in its own pixels, a report or its saved job, unless the server puts that pixel in its data.
6. A command reads only the words that hold its source, and never changes the data. No report or saved job depends on what those words contain.
7. Every valid command is accepted, and a job never gets past an invalid one. If a call's data doesn't hold the whole source of a half-drawn command, the call is refused at any allowance, and draws nothing and spends nothing. The job keeps its place, unless its window is moved.
8. No list of commands or data, and no change to either, can crash or hang a server that follows README.md, or make it allocate memory, even as it moves or resizes a window. Such a server can be released with `must not panic` and `must terminate`.
9. The saved record holds no pointers, and has a fixed size of at most 256 bytes.
10. A job with whole rows starts a row of a fill, a triangle, a copy, an image or a stencil if what's left of the allowance pays for all of it. Otherwise it pauses before the row, and pays nothing toward it. The one exception is a call with at least the minimum allowance that hasn't spent anything yet, which draws as much of the row as it can. Each later call then draws as much of the rest as it can pay for, even with less than the minimum.
11. In a program that adds the package, and in calls of 10,000 units, no kind of command takes over 0.5% more instructions than it did at 161530f. A stretched or shrunk image takes no more at all.

## Other rules
- A command is read once, when it's started, so changing it afterward doesn't affect how much data it needs. A job that has finished goes on with any commands that are then added to its list.
- An image or a stencil is half-drawn from when its 64 units are paid until its last visible pixel is, even if no pixel has been drawn yet. One with no visible pixel is never half-drawn.
- Each call that meets a refused command that isn't half-drawn pays to check it again, so one with less than the minimum allowance reports `:paused`.
- A triangle pays for each of its rows that's level with the window, even where that row is empty or off to one side. One that's wholly to one side pays for none.
- Nothing stops two windows from overlapping. Keeping clients apart is the server's choice.
