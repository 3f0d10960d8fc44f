# Reviews

## 2027-01-07, at ee7c2c6
One small bug, in the limit on instructions. No wrong pixel, price or report was found.

### Bug: a call can run more instructions than README.md allows
- **Input.** A 640 by 480 window, without whole rows, and calls of 64 units. The list repeats this stencil, which has 13 visible pixels: start 0, stride 0, a source of 1000 by 2147483647, color 1 and background 2, to (-2147483634, -2147483646, 2147483647, 2147483647). Each third call draws the stencil's last pixel, for 4 units.
- **Right answer.** At most 348 instructions, since README.md gives 300 a call and 12 for each unit spent.
- **What it did.** With that command added to bench/calls.stet, and `[64]` as the allowances, test/instructions.py fails with "a call ran 351 instructions for 4 units" (x86-64).
- Ordinary input does it too, if the caller keeps the whole report, as a server must and bench/calls.stet doesn't. From such a caller, a source of 1 by 1 drawn as a stencil to (0, 0, 13, 1), in calls of 64, took 353. Of 87,212 random calls, 25 were over the limit. All of those spent 4 units, and the worst took 357. The excess is too small to hold up another client.

### Misleading words in README.md, corrected with this review
- It said that 16 + w units keep rows whole "without stencils and stretched images", though it also speaks of images that are "stretched or shrunk". A shrunk image needs 16 + 4 × w too. With whole rows and calls of 116, in a window 100 wide, an image shrunk from 200 columns to 100 paused after 25 pixels. The limit on a command's cost had the same words.
- It named enough pixels as the one condition for not panicking. An allowance of -1, or of `Int.max_value()` for "no limit", panics in the caller, since an allowance runs from 0 to 2^56.

### For the owner to decide
Each of these is deliberate, and was seen.
1. **Whole rows can still mix two frames** (NOTES.md's open question). The ticket says to pause before a row that the call can't pay for. With an image stretched to 100 by 1, a call of 63 waits, but a call of 64 draws 12 pixels. After the data changed, the row had 12 pixels of one frame and 88 of the next. So one short turn, such as what's left of a time slice, can tear a row, and the report doesn't say so.
2. **A job that's given a new list skips commands, and reports success.** After a list of one fill, the same job on a list of one other fill reported `:finished`, and drew nothing.
3. **A client that cuts its list short can leave `completed` past its end.** Finish two commands, and then pass a list of one: `completed` is 2. A server that follows NOTES.md to move the window, and takes `commands[job.completed..]`, then panics in its own code. Nothing warns of that.
4. **Moving a window in mid-copy corrupts it, unless the server first runs the job on an empty list.** Copying the column a, b, c, d down by one, pausing after 98 units and starting a new job, gave a, a, b, b and not a, a, b, c.
5. **Windows may overlap,** and then one client can copy another's pixels.

### What was tried
- README.md's example and a driver, in a separate project that adds the package with `stet add`, and the demo.
- 40,000 random scenes (1.19 million calls), in an optimized and a development build, against a new model in exact fractions. Every status, price, `completed` and hash of the whole screen agreed. They had all six commands, both modes, empty windows, the ends of `i32`, ties, zero and negative strides, allowances from 0 to 2^56 and one either side of a row's price, and lists and data that were rewritten or cut short between calls.
- The widest and the tallest windows (2^31 - 1 pixels), with a stretched image and then an overlapping copy. Every pixel was right.
- Times on an 8K screen, with 1 GiB of data. A unit took from 0.3 ns to 4.6 ns on average. The slowest was a stencil shrunk from 2^31 - 1 columns, which is somewhat over the 3 ns that README.md measured.
