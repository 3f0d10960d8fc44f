# Notes

## Open questions
None.

## Rules that must always hold
1. No call does more work than its allowance, whatever the numbers are, however long the list is and however the data changes.
2. A call with at least the minimum allowance gets closer to the end of the list or reports a refusal, so every list ends. Any allowance that README.md calls enough for whole rows is at least the minimum.
3. With the data unchanged, pausing anywhere gives the same final pixels, for the same total of units, as running straight through, with or without whole rows, whatever other clients draw outside the rectangle meanwhile.
4. A client never changes a pixel outside its rectangle.
5. A client never sees a pixel from outside its rectangle, whether in its own pixels, a report or its saved job, unless the server puts that pixel in its data.
6. No list of commands or data, and no change to either, can crash or hang a server that follows README.md, or make it allocate memory. That includes a server that moves or resizes a window.
7. A shape covers exactly the pixels that its geometry says, however much of it is clipped, and a copy delivers its source as it was. A pixel of an image or a stencil takes the element under its center, from the data of the call that draws it.
8. Every valid command is accepted, and a job never gets past an invalid one.
9. The saved record holds no pointers, and has a fixed size of at most 256 bytes.
10. A command reads only the words that hold its source, and never changes the data. No report or saved job depends on what those words contain.
11. If a call's data doesn't hold the whole source of a half-drawn command, the call is refused, and draws nothing and spends nothing. The job keeps its place, unless its window is moved.
12. A job with whole rows draws a row of a fill, a triangle, a copy, an image or a stencil if what's left of the allowance pays for all of it. Otherwise it pauses before the row, and pays nothing toward it. The one exception is a call with at least the minimum allowance that hasn't spent anything yet, which draws as much of the row as it can.
13. A server that adds the package can be released with `must not panic` and `must terminate`.

## Other rules
- Once a row has been split, each call draws as much of the rest as it can pay for, even with whole rows and less than the minimum allowance.
- Commands may be added to the end of the list between calls, even after the job has finished.
- A command is read once, when it's started. Changing it afterward doesn't affect what's drawn, or how much data it needs.
- An image or a stencil is half-drawn from when its 64 units are paid until its last visible pixel is, even if no pixel has been drawn yet. One with no visible pixel is never half-drawn.
- Each call that meets a refused command pays to check it again, so one with less than the minimum allowance reports `:paused`. A half-drawn command whose data is too short is the exception: it's refused for free, at any allowance.
- A rectangle or a source with no width or no height is accepted anywhere, unless another of the command's sizes is negative, and draws nothing.
- A triangle pays for each of its rows that's level with the window, even where that row is empty or off to one side. One that's wholly to one side pays for none.
- Nothing stops two windows from overlapping. Keeping clients apart is the server's choice.
