# Notes

## Open questions
SPEC.md is a short brief. These are the choices that its owner may want to change.
- **When is a list checked?** Each command is checked when its turn comes, since checking a long list at once would break the allowance. So the commands before a refused one are drawn.
- **What if a copy's source reaches outside the client's rectangle?** It's refused and not clipped, since clipping would silently leave part of its destination stale.
- **How large is "absurdly large"?** Any 32-bit signed number, as in the usual display protocols.

## Rules that must always hold
1. No call does more work than its allowance, whatever the coordinates are and however long the list is.
2. A call with at least the minimum allowance gets closer to the end of the list, so every list ends.
3. Pausing anywhere gives the same final pixels as running straight through.
4. A client never changes a pixel outside its rectangle.
5. A client never sees a pixel from outside its rectangle.
6. No list of commands can crash the server, or make it allocate memory.
7. A shape covers exactly the pixels that its geometry says, however much of it is clipped.
