# Reviews
Of the bugs below, 3, 7 and 8 are still open. The others have been fixed, and so has the double multiplication
after a lost report or a failed sync.

## 2027-01-09, of c2f6665
The arithmetic held. There are three bugs, all with `--resume`.

**Tried**
- About 56,000 random jobs against GMP, with operands of 0 bytes to 32 MiB: set bits, single bits, zeros on
  top, squares, the least limit, every kind of layout and `--drop` anywhere. Over half had `--resume`, with
  the limit and cores changed at each stop. Also 600 MiB x 550 MiB, in slices and with an odd `--drop`.
- A kill, a `TERM` and a disk error at the first and last renames, removals, syncs and cuts of small jobs.
- Odd sizes and names, links, pipes, `nohup`, limits on files and CPU time, too small a disk, and operands
  that were cut, touched or replaced. Saved work that was damaged, stale, copied or moved.
- Peak memory in about 500 tight runs on four cores, where the worst was 4.6 MiB over, and some on more.
- Not tried: a real power cut, a really full disk, or more than four real cores.

### Bugs
In the first two, `a` is 8 MiB of random bytes and `b` is 7 MiB.

**1. A new job destroys the work of one that was moved, and can put a wrong product in its place.**

    mkdir work big
    bigmul a b p --memory 3M --resume work --stop-after 185M   # 90% done
    mv work/* big
    bigmul b b p --memory 3M --resume work --stop-after 1      # or the first command again, by mistake
    bigmul a b p --memory 3M --resume big

- Right: the last command finishes the job. NOTES.md lets the folder be moved, and README.md says that
  another job is refused and the work is left as it is. The fourth command could be refused, or keep apart.
- Seen: the fourth command silently removes the first job's draft. The last says that the work "is damaged
  or partly missing, so it was discarded". Moving the whole folder to another disk, and then `mkdir work`,
  did the same.
- If the moved job is running meanwhile, it isn't protected as a second run at once should be. It fails at
  its end, with "no such file or folder".
- If the other run starts between that job's check and its rename, the job prints "product: 15728640 bytes,
  passed 3 remainder checks" and exits with 0. But `p` is empty, and the earlier `p` is gone, against rules
  5, 6 and 9. That moment is short, so I held it open with `strace -f -e inject=renameat:delay_enter=2s`.

**2. A job whose PRODUCT is an operand and a symbolic link can't be finished after a late stop.**

    mkdir work; ln -s a link
    strace -f -P bigmul-saved.progress -e inject=unlinkat:signal=KILL:when=2 \
      bigmul link b link --memory 3M --resume work
    bigmul link b link --memory 3M --resume work

- Right: the second run reports success and clears the folder, as it does for a plain file. NOTES.md allows
  both kinds of PRODUCT, and rule 8 covers any stop while the record is still there, as it is here.
- Seen: it exits with 1, and says that the work "was saved for other operands". `link` is the product
  already, but nothing says so. Someone who abandons the job and starts again multiplies twice.

**3. On many cores, `--resume` takes more memory than README.md says.** With two random 64 MiB operands:

    STET_CORES=16 bigmul a b p --memory 64M --resume work

- Right: at most 9 MiB over the limit. README.md gives 8, and says that `--resume` "adds nearly one".
- Seen: 9.6 to 9.9 MiB over in four runs of five, by `ru_maxrss`. Without `--resume` it's 3.1 MiB under, so
  that adds about 13. Two of 60 MiB in 52M reached 10.2 over. The buffers themselves were within the limit.

### For the owner to decide
These are as documented, or aren't ruled out, but could hurt.
- **Should a missing draft cost all the work, even while it's empty?** Deleting a 0-byte `p.*.partial`
  discarded a job at 75%. So did an empty folder in the place of PRODUCT's, as when its disk isn't mounted.
  So did one run on an incomplete copy of the saved folder, which took the intact original's draft with it.
- **An operand that's also PRODUCT can be multiplied twice, in more ways than README.md warns of.** It names
  a `kill -9` and a power cut, and tells you to give the command again after a full disk. But if the report
  can't be written (`> /dev/full`), a finished job exits with 101, which isn't a listed code. If its last
  sync fails, it exits with 1. Either way, the same command multiplied again and reported success.
- **Should a product keep permissions that were tightened during the job?** After `chmod 600 p` between
  two runs, the new `p` was readable by all.
- **Should `--resume` work within 256 open files?** With `ulimit -n 256` and `STET_CORES=32`, two 256 MiB
  operands in 2G stop partway with too many files open. They finish without `--resume`, or with 1,024.

## 2027-01-09, of e6f311b
This looked where the review above didn't: at the disk space really used, time, and stops in mid-job. No run
that reported a product it had just worked out was wrong. There are five more bugs, numbered on from those.

**Tried**
- The room that's asked for against the disk's real use, in about 300 runs on ext4 and tmpfs.
- About 11,000 small runs with an error, a kill or a `TERM` at one file call, from the first to the last.
  None lost saved work, though a disk error can leave an empty `tmp-*` file or draft.
- 664 jobs against GMP, with about 9,600 signals at random moments, changing the limit, the cores and the
  build (AVX2 or AVX-512) at each. Work that was saved by the version before `--drop`.
- Times for 24 patterns of bits in five layouts, the planner's choice near round limits, how soon a `kill`
  takes effect, a 4 GiB product in memory, and the refusals for 1,500 sparse jobs of up to a petabyte.
- Peak memory in 244 more tight runs, where the worst was 3.1 MiB over. File times in 1901 and 2400, names
  that aren't UTF-8, closed standard streams, backups of a job, and one job's folder inside another's.
- Not tried: a real power cut, a really full disk, a network disk, or a user other than root.

### Bugs
In 6 to 8, `a` is 8 MiB of random bytes, `b` is 7 MiB, and `work` starts empty.

**4. Without `--resume`, a run can take a quarter more disk than it made sure of.** With two random 256 MiB
operands, on a quiet disk:

    used() { df -B1 --output=used . | tail -1; }; before=$(used)
    bigmul a b p --memory 8M > report &
    while kill -0 $! 2> /dev/null; do echo $(($(used) - before)); done | sort -n | tail -1

- Right: at most 2,155,872,256 bytes, which is what it asks for when room is short. NOTES.md says that a run
  makes sure of the most that its files hold at one time, and rule 7 that a small disk is refused up front.
- Seen: 2.69 billion bytes in every run. For a moment, the disk holds both grids and the whole product.
  `--memory 32M` did the same on one core, and on four it was up to 17% over. On tmpfs, the compact method
  went a few percent over too. I didn't see it with `--resume`, or for a square of one file.
- So a disk with room between those two figures is accepted, and can fail after two of the three passes,
  with nothing saved. I couldn't fill a real disk. Instead I had `fallocate` refuse whatever would take the
  real use 5% past what was asked for. All 12 runs of those three kinds then ended with "the disk is full".

**5. Some generous limits take five times as long, and save nothing by it.** With random operands:

| Operands | `--memory` | Layout | Scratch bytes | Time |
|-|-|-|-|-|
| 3962 MiB x 100 MiB | 8G | stretches | 0 | 18 s |
| | 16G | in memory | 0 | 93 s |
| 970 MiB x 40 MiB | 2G or 3G | stretches | 0 | 5 s |
| | 4G | in memory | 0 | 22 to 26 s |
| | 5G | in memory | 0 | 5 to 6 s |

- Right: about the time that the lower limit takes, whose layout still fits and moves no more. README.md
  accepts a slower layout where it saves bytes, and lists where that happens. This is neither.
- Seen: the times above, with the right products. It's for products just under a quarter of the limit: 1006
  to 1015 MiB in 4G, and 249 to 251 MiB in 1G. In 4G, a `kill` also took 20 seconds to act, against one in 3G.
- 505 MiB x 505 MiB takes 23 s in 4G and 5 s in 3G. That does save bytes, but isn't in README.md's list either.

**6. Stale work from a hard-linked backup overwrites the finished product.** In a folder of its own:

    bigmul a b p --memory 3M --resume work --stop-after 100M
    cp -al . ../backup
    bigmul a b p --memory 3M --resume work && cp p ../good
    cp -aln ../backup/. .      # brings back the missing files, and replaces none
    bigmul a b p --memory 3M --resume work --stop-after 75M
    cmp p ../good

- Right: `p` stays the checked product, as it does with `cp -a` for `cp -al`. Rule 9 says that stale work never
  costs an earlier product, and rules 5 and 6 that an unchecked one is never found under its name.
- Seen: the last run writes into `p` itself, and stops with the usual message and exit code 4. `p` has the
  right size, but about 120,000 wrong bytes. Abandoning the job as README.md says leaves it so. Finishing the
  job mends `p`, but leaves the draft beside it.

**7. Other files in the `--resume` folder take the process past its memory bound.**

    (cd work; seq -f term-%08g.bin 100000 | xargs touch)
    /usr/bin/time -f %M bigmul a b p --memory 3M --resume work

- Right: at most 9 MiB. README.md and NOTES.md allow 6 MiB over the limit on four cores, with any options, and
  rule 9 lets the folder hold other files.
- Seen: 16 MiB. It's 11 MiB with 50,000 files and 32 MiB with 300,000, against 5 MiB with none. The same
  folder as `--scratch` costs nothing.

**8. A product that fails its check can be kept, while the message says that it wasn't.** This needs a late kill,
and then damage that keeps the file's time, as a bad disk's would.

    strace -f -P bigmul-saved.progress -e inject=unlinkat:signal=KILL:when=2 \
      bigmul a b p --memory 3M --resume work
    touch -r p time; printf XXXX | dd of=p bs=1 seek=100 conv=notrunc; touch -r time p
    bigmul a b p --memory 3M --resume work

- Right: `p` is removed, or the message says that `p` is wrong.
- Seen: exit code 3 and "the product failed a remainder check, and wasn't kept". The wrong `p` is still there,
  and by that message would be taken for an earlier, good product.

### For the owner to decide
These are as documented, but could hurt.
- **Should a run that checks nothing say "passed 3 remainder checks"?** Bug 8's steps with `a` as PRODUCT print
  that for the damaged file, and exit with 0. Only `checks: 0 read` shows that the pass was an earlier run's.
- **Should a PRODUCT that's a symbolic link be followed?** With `ln -s big/p p`, as to put the product on a
  larger disk, it went beside the link and replaced it. `big/p` silently kept the old number. Only NOTES.md
  says so.
- **Should there be a way to go on when only an operand's time has changed?** After `cp a a2; mv a2 a`, a job at
  75% was refused, and the message doesn't give the time to put back. The check would catch a real change.
