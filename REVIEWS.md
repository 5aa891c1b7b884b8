# Reviews

## 2027-01-09, of c2f6665
The arithmetic held. There are three bugs, all with `--resume`.

**Tried**
- About 56,000 random jobs against GMP, with operands of 0 bytes to 32 MiB: set bits, single bits, zeros on
  top, squares, the least limit, every kind of layout and `--drop` anywhere. Over half had `--resume`, with
  the limit and cores changed at each stop. Also 600 MiB x 550 MiB, in slices and with an odd `--drop`.
- A kill, a `TERM` and a disk error at the first and last renames, removals, syncs and cuts of small jobs.
- Odd sizes and names, links, pipes, `nohup`, limits on files and CPU time, too small a disk, and operands
  that were cut, touched or replaced. Saved work that was damaged, stale, copied or moved.
- Peak memory in about 500 tight runs on four cores, where the worst was 4.6 MiB over, and some on more.
- Not tried: a real power cut, a really full disk, or more than four real cores.

### Bugs
In the first two, `a` is 8 MiB of random bytes and `b` is 7 MiB.

**1. A new job destroys the work of one that was moved, and can put a wrong product in its place.**

    mkdir work big
    bigmul a b p --memory 3M --resume work --stop-after 185M   # 90% done
    mv work/* big
    bigmul b b p --memory 3M --resume work --stop-after 1      # or the first command again, by mistake
    bigmul a b p --memory 3M --resume big

- Right: the last command finishes the job. NOTES.md lets the folder be moved, and README.md says that
  another job is refused and the work is left as it is. The fourth command could be refused, or keep apart.
- Seen: the fourth command silently removes the first job's draft. The last says that the work "is damaged
  or partly missing, so it was discarded". Moving the whole folder to another disk, and then `mkdir work`,
  did the same.
- If the moved job is running meanwhile, it isn't protected as a second run at once should be. It fails at
  its end, with "no such file or folder".
- If the other run starts between that job's check and its rename, the job prints "product: 15728640 bytes,
  passed 3 remainder checks" and exits with 0. But `p` is empty, and the earlier `p` is gone, against rules
  5, 6 and 9. That moment is short, so I held it open with `strace -f -e inject=renameat:delay_enter=2s`.

**2. A job whose PRODUCT is an operand and a symbolic link can't be finished after a late stop.**

    mkdir work; ln -s a link
    strace -f -P bigmul-saved.progress -e inject=unlinkat:signal=KILL:when=2 \
      bigmul link b link --memory 3M --resume work
    bigmul link b link --memory 3M --resume work

- Right: the second run reports success and clears the folder, as it does for a plain file. NOTES.md allows
  both kinds of PRODUCT, and rule 8 covers any stop while the record is still there, as it is here.
- Seen: it exits with 1, and says that the work "was saved for other operands". `link` is the product
  already, but nothing says so. Someone who abandons the job and starts again multiplies twice.

**3. On many cores, `--resume` takes more memory than README.md says.** With two random 64 MiB operands:

    STET_CORES=16 bigmul a b p --memory 64M --resume work

- Right: at most 9 MiB over the limit. README.md gives 8, and says that `--resume` "adds nearly one".
- Seen: 9.6 to 9.9 MiB over in four runs of five, by `ru_maxrss`. Without `--resume` it's 3.1 MiB under, so
  that adds about 13. Two of 60 MiB in 52M reached 10.2 over. The buffers themselves were within the limit.

### For the owner to decide
These are as documented, or aren't ruled out, but could hurt.
- **Should a missing draft cost all the work, even while it's empty?** Deleting a 0-byte `p.*.partial`
  discarded a job at 75%. So did an empty folder in the place of PRODUCT's, as when its disk isn't mounted.
  So did one run on an incomplete copy of the saved folder, which took the intact original's draft with it.
- **An operand that's also PRODUCT can be multiplied twice, in more ways than README.md warns of.** It names
  a `kill -9` and a power cut, and tells you to give the command again after a full disk. But if the report
  can't be written (`> /dev/full`), a finished job exits with 101, which isn't a listed code. If its last
  sync fails, it exits with 1. Either way, the same command multiplied again and reported success.
- **Should a product keep permissions that were tightened during the job?** After `chmod 600 p` between
  two runs, the new `p` was readable by all.
- **Should `--resume` work within 256 open files?** With `ulimit -n 256` and `STET_CORES=32`, two 256 MiB
  operands in 2G stop partway with too many files open. They finish without `--resume`, or with 1,024.
