# Reviews

## 2027-01-08, of 98e4cef
One bug was found. It costs time on the link. No true replies and journals ever gave a wrong report.

### What was tried
All of it went through the C interface of a release build.
- 100,000 random comparisons against a full comparison, with empty, binary and prefix keys. They mixed changes of size and link, resumes, journals from both sides, wrong counts, lost entries, and late, repeated and old-size replies. Each report, refusal, restart and batch size was as it should be, and no settled key became pending. Valgrind found nothing in 150 of them.
- Up to a million keys, with scattered differences and with runs of them, on several links and batch sizes.
- The limit on added keys: at 1,960 bytes it ends with 65 before each reply, and hadn't after 3,000 round trips with 66.
- A 35 MB checkpoint, every cut and flipped bit of a small one, checkpoints to and from the last release, and a new thread for each round trip.
- README.md's "Try it", and `compare` with empty files, odd keys, a pipe, swapped files and a checkpoint that's cut short.

### Bug: when runs of keys are deleted ashore, much of the catalog that matches is listed too
The report is right, but it takes minutes or hours on the link where seconds would do. Times are for the sample daemon's messages.

**On the main dish.** Build `compare` as in "Try it", and run:
```sh
seq 100000 999999 | awk '{ print "item-" $1 "\tin stock" }' >ship.tsv
awk '(NR - 1) % 10000 >= 2000' ship.tsv >shore.tsv   # 90 runs of 2,000 keys are gone.
./compare ship.tsv shore.tsv >/dev/null
```
- It took 84 round trips, 20,169,956 bytes and **689 s**. Listing the whole shore is about 20 MB too.
- About **12 s** would do. A key that's only on the ship needn't cross the link, so only the runs' ends have to be found. If the library is told, falsely, that the delay is 7,000 ms, it gives as many differences in 4 round trips and 282,209 bytes.

**On the fallback link.** The ship has item-100000 to item-299999. The shore has the same, but for three runs: 114000 to 115999, 170000 to 189999, and 254000 to 260999. The link is 700 ms and 300 bytes a second, and the sizes are 48, 29 and 1,960.
- It took 1,561 round trips, 3,022,440 bytes and **over 3 hours**.
- About **34 s** would do. Told that the speed is 600, it takes 9 round trips and 8,309 bytes.

**At a speed of 0.** NOTES.md says that such a link is planned for "with the fewest bytes". With those same catalogs and batches of 262,144, it sent **1,782,987 bytes**. At a speed of 32,000 it sends 15,690.

It depends on where the runs fall. With a million keys and one run deleted at random, over 100 KB was sent in 9 of 300 tries at 300 bytes a second, and in 53 of 300 at a speed of 0. On the main dish it was only seen with many evenly spaced runs. Runs that the ship lacks can do it too: with three of them in 200,000 keys, at a speed of 0, it sent 4.4 MB for 34,200 missing keys, which take 1 MB to list.

### Gaps for the owner to decide
README.md or NOTES.md allows each of these, but each could hurt a user.
1. **A batch and its reply can come to more than 1,960 bytes, even if no size that was given is too low.** Nothing is counted for a message's header, and a listing's request may count as just one more entry. Take the ticket's case 1 with 71-byte keys, and sizes of 168 and 89 to cover them. By the sample daemon's count, 121 of 405 round trips were over, at up to 2,130 bytes. With the ticket's own keys and 1% changed, 8 of 794 were, at up to 1,972. A journal comes on top, with no limit. Is 1,960 a hard limit on the two together?
2. **A shore that sends its journals by themselves can stop a comparison for good.** Each makes the reply in flight stale, even if it's empty. With case 1's catalogs and one empty journal during each round trip, 999 of 1,000 replies were stale, and 9 MB was wasted. Journals that come with the replies don't do this. Should README.md warn against it?
3. **Falling back lowers the limit on added keys from 9,037 to 65, with no warning from the library.** A shore that appended 66 before each reply had used 5.8 MB on a catalog that began with 1,000 keys, and wasn't finished.
4. **Shrinking the size turns off one check on the ship's listings.** Both sides have the same 500 keys, and the ship's first listing loses an entry and has its count lowered to match. That's caught at 262,144. If the size is set to 1,960 first, the report calls a good key missing.
5. **The false answers that README.md says aren't caught do give wrong reports, with no warning.** For an empty ship, a first page that was cut to 100 entries, count and all, gave 100 missing keys of 20,000. One flipped bit in a listed fingerprint gave a false change. A write that was left out of a journal and its count hid a real one. Chosen keys weren't tried.
6. **A reply that was paid for is wasted if its batch was sent at two sizes,** since the first to be taken makes the other stale, even if that one holds more.
