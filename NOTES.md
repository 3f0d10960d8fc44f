# Notes

## Open questions
SPEC.md is a short brief. These are the choices that its owner may want to change.
- **When is a list checked?** Each command is checked when its turn comes, since checking a long list at once would break the allowance. So the commands before a refused one are drawn.
- **What if a copy's source reaches outside the client's rectangle?** It's refused and not clipped, since clipping would silently leave part of its destination stale.
- **How large is "absurdly large"?** Any 32-bit signed number, as in the usual display protocols.
- **Should a job notice that it has been given a different list?** It doesn't, so that a list can grow between calls. A server that reuses a finished job for the next frame loses that frame's first commands, and if the frame is no longer than the last, gets `:finished` with nothing drawn. A job could refuse a list that's shorter than its place in it, but that would only catch some such mistakes.
- **Is the allowance meant to bound time?** It bounds work. A client that picks its commands to miss the cache can make a unit take about ten times as long as the cheapest, so a server with a deadline has to size the allowance for steep lines and thin copies. Dearer rows and line pixels would narrow that, and overcharge small windows.

## Rules that must always hold
1. No call does more work than its allowance, whatever the coordinates are and however long the list is.
2. A call with at least the minimum allowance gets closer to the end of the list, so every list ends.
3. Pausing anywhere gives the same final pixels as running straight through, whatever other clients draw outside the rectangle meanwhile.
4. A client never changes a pixel outside its rectangle.
5. A client never sees a pixel from outside its rectangle, whether in its own pixels, a report or its saved job.
6. No list of commands can crash the server, or make it allocate memory.
7. A shape covers exactly the pixels that its geometry says, however much of it is clipped, and a copy delivers its source as it was.
8. Every valid command is accepted, and a job never gets past an invalid one.
9. The saved record is small, and its size is fixed.

## Other rules
- A job keeps its window for life. To move or resize a window, first run the job on an empty list until it reports `:finished`, which ends a half-drawn command and starts no other. Then start a new job on the commands from `completed` on. Without the first step, a half-done overlapping copy would begin again from a source that it has partly overwritten.
- Commands may be added to the end of the list between calls, even after the job has finished.
- A command is read once, when it's started. Changing it afterward doesn't affect what's drawn.
- Each call that meets a refused command pays to check it again, so one with less than the minimum allowance reports `:paused`.
- A rectangle with no width or no height is accepted anywhere, unless its other side is negative, and draws nothing.
- A triangle pays for each of its rows that's level with the window, even where that row is empty or off to one side. One that's wholly to one side pays for none.
- Nothing stops two windows from overlapping. Keeping clients apart is the server's choice.
