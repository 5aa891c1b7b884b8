# Notes

## Rules that must always hold
1. The product is exact, even when every bit of both operands is set. With `--drop`, I get exactly its upper
   bytes, wherever the cut falls, even when a carry runs up through all the dropped ones.
2. The working buffers never take more memory than I allowed this run, even if it goes on with saved work.
3. If my limit is too small, I'm told before anything is written, and only if no layout fits.
4. Of the layouts that fit, I get one that moves the fewest scratch bytes, so more memory never moves
   more. The one exception is a run that goes on, which keeps its saved layout. The report says truly
   how many were moved.
5. The file under PRODUCT's name changes only by being replaced, all at once, with the run's own finished
   product, after that has passed remainder checks that share nothing with the multiplication. I'm never told
   of success before then. This holds however a run fails or is killed, and whatever saved work it finds,
   whether that's stale, damaged or another job's.
6. No run writes into an operand, harms another job's work, or touches my other files in the `--resume`
   folder. No refusal harms the saved work.
7. If the disk is too small from the start, I'm told before the work begins. A disk that was accepted, and
   that nothing else writes to, doesn't fill. `--drop` takes no more of it than the whole product, but for a
   few blocks.
8. Wherever and however often a run with `--resume` is stopped, the same command finishes with the exact
   product. Each stop costs at most a tenth of an unbroken run's bytes, or a strip for each worker if
   that's more. The check is apart, and is done whole by the run that names the product.
9. With `--resume`, repeating a command that reported a failure never multiplies twice.

## Other rules
### Layouts
- "Least" and "fewest" mean among these layouts. The planner compares scratch traffic, since the rest is
  the same for all, apart from the carries between rows, which are reported but not planned. It doesn't weigh
  disk space.
  - The compact method tries five piece counts, the powers of two from about the square root of the
    product's size in bytes, and every grid of each. A square has one grid, but still needs room for two
    rows, or for two grids to stay in memory.
  - From a product of 64 KiB up, the vector method tries the one grid whose strips are smallest, in memory, in
    files and packed. It drops the second grid for a square, or for an operand of up to eight rows that fits in
    memory.
  - Stretches are at least as long as the short operand.
- If both transforms fit within the limit, or stretches do, there are no scratch files, and `--scratch` isn't
  used. Stretches read each operand once to multiply. Their `pieces:` line is for one of them.
- A whole product that fits is worked out "in memory". But from 64 KiB up, a layout with no scratch files gives
  way to the quickest stretches that fit, if it's reckoned to take over a quarter longer, unless the limit is too
  small for any grid. So among those layouts, more memory takes at most about one and a half times as long, on up
  to four cores.
- Memory goes to less traffic first, and then to more workers. The compact method's number of them is
  a power of two. With the vector method or stretches, each after the fourth needs 384 KiB besides its
  buffers, for its core's stacks and heap. If its strip is over 2 MB, it also needs an eighth of that,
  up to 2 MiB, for the runtime's rounding. Stretches leave a margin for all of their rounding if they can.
  No more cores are started than there are workers.
- Where there would be two to four workers, there are fewer if the runtime's rounding would take the
  buffers more than 768 KiB past the limit. The time is reckoned with those fewer workers, so that can give
  stretches, or other stretches. It never changes the scratch bytes.

### Files and disk space
- The product has no zero bytes at its top, so zero is an empty file. An operand may have them.
- The operands have to be regular files, of the size that the system gives for them. One that's longer
  or shorter, as in /proc or /sys, is said to have changed.
- An operand whose size or time changes during the run fails it. A change that keeps both, as `touch -r`
  can, either fails the check or gives the product of what the check read. If another file is renamed
  over an operand, the run goes on with the one that it opened.
- Two names for one file are a square, whose operand is read once to multiply. The check reads it once
  under each different name. Two files with equal contents aren't a square.
- PRODUCT's own name has to be 17 bytes shorter than the system allows, to leave room for the draft's.
- PRODUCT may be an operand, which is then replaced. If it's a symbolic link, the link is replaced.
- Where the scratch files and the product share a disk, a run needs the most that they hold at one time. If room
  is short, it names the folder and the bytes needed there. A limit that's too small is refused first. Where the
  system can't tell the room, the run goes on.
- Each file counts as whole blocks, and the product as both operands' sizes together, whatever its
  value. An earlier product's space isn't counted as free. Two folders share a disk if the system gives
  them one device number, so volumes that draw on one pool count as separate.

### The command and its ending
- SIZE may have a fraction or a B, and is still in powers of 1,024: 1GB is 1G.
- Ctrl-C takes effect when the strip in hand is done. A second one ends the program at once. Without `--resume`,
  a failure, Ctrl-C, a plain `kill` or a soft limit on CPU time removes the draft.
- After an error that comes once the product has its name, such as a lost report, the run says that "the product
  is finished", and exits with 1. With `--resume` it's 1 only if the record is known to be there still, so that
  the same command just clears up, and then there's no report. Otherwise it's 0.

### With `--drop`
- Zero bytes at the bottom of what's kept stay, and a SIZE of the product's length or more leaves PRODUCT empty.
- `--drop 0` is the same as leaving it out, so its report has no `dropped:` line.
- `product:` gives the size of the file, and `dropped:` gives SIZE, even if the product was shorter. The
  counts include writing the dropped bytes, and reading them once for the check.
- With `--resume`, the dropped bytes' remainders are saved before those bytes are cut off. A later run checks all
  of A, B and the finished file against them.

### With `--resume`
- The folder has to exist, and is locked and looked in, even for a product that's worked out in memory.
- A job is its operands' full paths with links resolved, their sizes and times, PRODUCT's full path, and
  the number of bytes to drop. A and B may change places.
- A job's files are named `bigmul-saved.progress`, `bigmul-saved.next`, or like `bigmul-saved.2-0`,
  `bigmul-saved.new-123` or `bigmul-saved.tag-123`. A PRODUCT in the folder can't have such a name. Moving all of
  them moves the job, and a new job in the old folder is kept apart from it, even if the command is the same.
- The refusals come in this order: a folder in use, such a PRODUCT, another job's work, the limit, files that
  are missing or are also PRODUCT or an operand, room. A run on a copy is refused while another has the draft.
- A run that goes on asks only for the room that it doesn't hold already. It doesn't count on getting back the
  room of a file that has another hard link. The record needs a few blocks, or with stretches twice the short
  operand's size.
- The cost of "a strip" is all that's read and written to do one strip and save it, which is up to twice
  the strip's size. Going on also reads the record of progress again, of a few hundred bytes, and a short
  operand that's held in memory. Those count within the tenth, but come on top of the strip where that's
  the larger.
- A job that was stopped before its first save starts afresh, but still keeps other jobs out.
- Damage to bytes that are never read again goes unnoticed, and does no harm.
- Every job has an empty tag file in the folder while it lasts, even one that's worked out in memory. If the
  record is damaged or was never saved, the tag leads to the draft that's to be removed, but only in the folder
  where the job began. Otherwise a draft with no record is left for me to delete, since the job may have been moved.
- A signal doesn't save anything more. One that comes when only the record is left to remove is ignored.
- The product gets the permissions that the earlier one had when the job began.
- A run that was stopped just after it named the product is finished by the same command, which knows the product
  by its size, time and inode. It checks it again, unless it replaced an operand or a symbolic link by which an
  operand was named.
- `--stop-after` stops at the last save too, which leaves only the check. The percentage is of the
  passes' planned bytes, and stays at 99 for the carries and the check.
- `resumed: after N bytes` leaves out any check that an earlier run made.
