# Reviews

## 2027-01-07, at ee7c2c6
One small bug, in the limit on instructions. No wrong pixel, price or report was found.

### Bug: a call can run more instructions than README.md allows
- **Input.** A 640 by 480 window, without whole rows, and calls of 64 units. The list repeats this stencil, which has 13 visible pixels: start 0, stride 0, a source of 1000 by 2147483647, color 1 and background 2, to (-2147483634, -2147483646, 2147483647, 2147483647). Each third call draws the stencil's last pixel, for 4 units.
- **Right answer.** At most 348 instructions, since README.md gives 300 a call and 12 for each unit spent.
- **What it did.** With that command added to bench/calls.stet, and `[64]` as the allowances, test/instructions.py fails with "a call ran 351 instructions for 4 units" (x86-64).
- Ordinary input does it too, if the caller keeps the whole report, as a server must and bench/calls.stet doesn't. From such a caller, a source of 1 by 1 drawn as a stencil to (0, 0, 13, 1), in calls of 64, took 353. Of 87,212 random calls, 25 were over the limit. All of those spent 4 units, and the worst took 357. The excess is too small to hold up another client.

### Misleading words in README.md, corrected with this review
- It said that 16 + w units keep rows whole "without stencils and stretched images", though it also speaks of images that are "stretched or shrunk". A shrunk image needs 16 + 4 × w too. With whole rows and calls of 116, in a window 100 wide, an image shrunk from 200 columns to 100 paused after 25 pixels. The limit on a command's cost had the same words.
- It named enough pixels as the one condition for not panicking. An allowance of -1, or of `Int.max_value()` for "no limit", panics in the caller, since an allowance runs from 0 to 2^56.

### For the owner to decide
Each of these is deliberate, and was seen.
1. **Whole rows can still mix two frames** (NOTES.md's open question). The ticket says to pause before a row that the call can't pay for. With an image stretched to 100 by 1, a call of 63 waits, but a call of 64 draws 12 pixels. After the data changed, the row had 12 pixels of one frame and 88 of the next. So one short turn, such as what's left of a time slice, can tear a row, and the report doesn't say so.
2. **A job that's given a new list skips commands, and reports success.** After a list of one fill, the same job on a list of one other fill reported `:finished`, and drew nothing.
3. **A client that cuts its list short can leave `completed` past its end.** Finish two commands, and then pass a list of one: `completed` is 2. A server that follows NOTES.md to move the window, and takes `commands[job.completed..]`, then panics in its own code. Nothing warns of that.
4. **Moving a window in mid-copy corrupts it, unless the server first runs the job on an empty list.** Copying the column a, b, c, d down by one, pausing after 98 units and starting a new job, gave a, a, b, b and not a, a, b, c.
5. **Windows may overlap,** and then one client can copy another's pixels.

### What was tried
- README.md's example and a driver, in a separate project that adds the package with `stet add`, and the demo.
- 40,000 random scenes (1.19 million calls), in an optimized and a development build, against a new model in exact fractions. Every status, price, `completed` and hash of the whole screen agreed. They had all six commands, both modes, empty windows, the ends of `i32`, ties, zero and negative strides, allowances from 0 to 2^56 and one either side of a row's price, and lists and data that were rewritten or cut short between calls.
- The widest and the tallest windows (2^31 - 1 pixels), with a stretched image and then an overlapping copy. Every pixel was right.
- Times on an 8K screen, with 1 GiB of data. A unit took from 0.3 ns to 4.6 ns on average. The slowest was a stencil shrunk from 2^31 - 1 columns, which is somewhat over the 3 ns that README.md measured.

## 2027-01-07, at 9a73054
A second review of the same code, which looked where the first didn't. No new bug was found. The first review's bug hasn't been fixed.

### For the owner to decide
Each of these was seen. None is an answer that SPEC.md, README.md or NOTES.md rules out. The numbers go on from the list above.

6. **A server that says `must not panic` or `must terminate` can't be released with this package.** README.md says that a call is proved to end and not to panic, so a kernel's author may well expect both to work. Add the package to a new tool with `stet add`, put either line at the top of main's file, and call `job.run` once, with one fill, a 4 by 4 screen and an allowance of 500. `stet release` then fails:
   - With `must not panic`: "`run` may panic", at pausedraw.stet:161 and 34 other places. `--thorough` and `stet prove deps` don't help. The toolchain may be at fault, since a caller with that line is released from inside this repository. But so is one that adds a tiny package whose guard needs a claim. `must only panic explicitly` works.
   - With `must terminate`: "Can't prove that this loop ends", at src/triangle.stet:120. `stet add` also tells every user that the package "has 1 loop that may not terminate". A `decreases` on that loop, in a scratch copy, cleared both messages.
7. **In a narrow window, README.md's allowance for whole rows never draws anything.** It says that 16 + w units are enough, or 16 + 4 × w. Those are below `min_allowance` when w is under 48, or under 12. For a cursor 32 pixels wide, a million calls of 48 on one fill all reported `:paused` and spent nothing. The minimum is documented, but a server that works out each turn from the window's width would loop forever.
8. **A client can't withdraw a half-drawn picture whose data has gone.** Start a 4 by 2 image with a call of 64, empty the data, and replace the command with a fill. The call is refused with `:outside_data`, although the list now has no picture. Once the data has 8 words again, the job draws the old image and reports `:finished`, and the fill is never drawn. Only a new job gets out of it.
9. **Shrinking a window by NOTES.md's steps can refuse a list that was valid.** In a window 100 by 100, the list is a fill, a copy of (0, 10, 100, 90) to (0, 0) and another fill. Shrunk to 99 wide during the first fill, the new job refuses the copy with `:source_outside`, and never draws the last fill. The client did nothing wrong.
10. **Drawing a stalled stencil again, which NOTES.md calls safe, can mix two frames if it has no background.** A 4 by 2 stencil of color 7, with whole rows, draws its top row from the word 0x33 and then loses its data. A new job draws it from 0xcc. The top row ends as 7, 7, 7, 7, which neither frame has.
11. **Passing the screen as `data` copies the whole screen in every call,** with no warning from the build. A server might do that for a thumbnail or a magnifier. With 16 MB of pixels, a call of 64 units took 835 µs, and not 45 ns. The copy is made by the caller, so the proved rules about work and memory don't see it. Passing two halves of one list copies nothing.

### What was tried
- Checks that need no model, on 20,000 random scenes (2.3 million calls), with coordinates up to about 2^31. All of them held:
  - A screen drawn in one call equals the same screen drawn by four clients, a tile each, in random short turns, with the coordinates shifted and the corners reordered.
  - A paused, overlapping copy has the same pixels and price as an image of a snapshot.
  - A line costs 64 and 8 for each pixel that it changes, and finishes on exactly that allowance.
  - Each of 2,000 fans of huge triangles covers every pixel once.
- Those scenes in seven builds of a program that adds the package: plain, `--dev`, `--min`, `--no-avx512`, a release, JavaScript and Wasm. All gave the same hash of the prices and pixels. It also builds for AArch64 and RISC-V, but those weren't run.
- bench/calls.stet as such a program, which keeps 35 or so of the package's guards. Its 12,480 calls stayed within the limit on instructions in a plain build, a release and `--min`.
- Servers that keep their clients in a list or a Map, with 500,000 commands each. No call copied the commands or the data.
- Changing or rebuilding a `Job` or a `Window` from another package. The compiler refused each way.
- Lists chosen to miss the cache, on screens 3,840, 4,096 and 8,192 wide, with 1 GiB of data. For the slowest, a shrunk image, the median call of 10,000 units took 33 µs, and 99 in 100 took no more than 83 µs.
