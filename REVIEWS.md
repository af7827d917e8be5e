# Reviews

## 2027-01-08, of 98e4cef
One bug was found. It costs time on the link. No true replies and journals ever gave a wrong report.

### What was tried
All of it went through the C interface of a release build.
- 100,000 random comparisons against a full comparison, with empty, binary and prefix keys. They mixed changes of size and link, resumes, journals from both sides, wrong counts, lost entries, and late, repeated and old-size replies. Each report, refusal, restart and batch size was as it should be, and no settled key became pending. Valgrind found nothing in 150 of them.
- Up to a million keys, with scattered differences and with runs of them, on several links and batch sizes.
- The limit on added keys: at 1,960 bytes it ends with 65 before each reply, and hadn't after 3,000 round trips with 66.
- A 35 MB checkpoint, every cut and flipped bit of a small one, checkpoints to and from the last release, and a new thread for each round trip.
- README.md's "Try it", and `compare` with empty files, odd keys, a pipe, swapped files and a checkpoint that's cut short.

### Bug: when runs of keys are deleted ashore, much of the catalog that matches is listed too
The report is right, but it takes minutes or hours on the link where seconds would do. Times are for the sample daemon's messages.

**On the main dish.** Build `compare` as in "Try it", and run:
```sh
seq 100000 999999 | awk '{ print "item-" $1 "\tin stock" }' >ship.tsv
awk '(NR - 1) % 10000 >= 2000' ship.tsv >shore.tsv   # 90 runs of 2,000 keys are gone.
./compare ship.tsv shore.tsv >/dev/null
```
- It took 84 round trips, 20,169,956 bytes and **689 s**. Listing the whole shore is about 20 MB too.
- About **12 s** would do. A key that's only on the ship needn't cross the link, so only the runs' ends have to be found. If the library is told, falsely, that the delay is 7,000 ms, it gives as many differences in 4 round trips and 282,209 bytes.

**On the fallback link.** The ship has item-100000 to item-299999. The shore has the same, but for three runs: 114000 to 115999, 170000 to 189999, and 254000 to 260999. The link is 700 ms and 300 bytes a second, and the sizes are 48, 29 and 1,960.
- It took 1,561 round trips, 3,022,440 bytes and **over 3 hours**.
- About **34 s** would do. Told that the speed is 600, it takes 9 round trips and 8,309 bytes.

**At a speed of 0.** NOTES.md says that such a link is planned for "with the fewest bytes". With those same catalogs and batches of 262,144, it sent **1,782,987 bytes**. At a speed of 32,000 it sends 15,690.

It depends on where the runs fall. With a million keys and one run deleted at random, over 100 KB was sent in 9 of 300 tries at 300 bytes a second, and in 53 of 300 at a speed of 0. On the main dish it was only seen with many evenly spaced runs. Runs that the ship lacks can do it too: with three of them in 200,000 keys, at a speed of 0, it sent 4.4 MB for 34,200 missing keys, which take 1 MB to list.

### Gaps for the owner to decide
README.md or NOTES.md allows each of these, but each could hurt a user.
1. **A batch and its reply can come to more than 1,960 bytes, even if no size that was given is too low.** Nothing is counted for a message's header, and a listing's request may count as just one more entry. Take the ticket's case 1 with 71-byte keys, and sizes of 168 and 89 to cover them. By the sample daemon's count, 121 of 405 round trips were over, at up to 2,130 bytes. With the ticket's own keys and 1% changed, 8 of 794 were, at up to 1,972. A journal comes on top, with no limit. Is 1,960 a hard limit on the two together?
2. **A shore that sends its journals by themselves can stop a comparison for good.** Each makes the reply in flight stale, even if it's empty. With case 1's catalogs and one empty journal during each round trip, 999 of 1,000 replies were stale, and 9 MB was wasted. Journals that come with the replies don't do this. Should README.md warn against it?
3. **Falling back lowers the limit on added keys from 9,037 to 65, with no warning from the library.** A shore that appended 66 before each reply had used 5.8 MB on a catalog that began with 1,000 keys, and wasn't finished.
4. **Shrinking the size turns off one check on the ship's listings.** Both sides have the same 500 keys, and the ship's first listing loses an entry and has its count lowered to match. That's caught at 262,144. If the size is set to 1,960 first, the report calls a good key missing.
5. **The false answers that README.md says aren't caught do give wrong reports, with no warning.** For an empty ship, a first page that was cut to 100 entries, count and all, gave 100 missing keys of 20,000. One flipped bit in a listed fingerprint gave a false change. A write that was left out of a journal and its count hid a real one. Chosen keys weren't tried.
6. **A reply that was paid for is wasted if its batch was sent at two sizes,** since the first to be taken makes the other stale, even if that one holds more.

## 2027-01-08, a second review, of 0534a6d
One more bug was found. It too costs time on the link, and the report is right. The code hasn't changed since the review above, so its bug and gaps stand.

### What was tried
All of it went through the C interface of a release build, in places where the review above didn't look.
- Large journals at each step of a comparison, from the ship and from both sides, and steady writes in batches of 1,960 bytes.
- 14 kinds of difference on six links, such as changed blocks, interleaved keys and wholly new keys. None took over 1.5 times as long as listing the shore. Also ten million keys, keys of 1 MB, and the largest link and batch size.
- 318 checkpoints that `compare` saved, as built from this release and five earlier commits back to d851bfb. Each resumed to the right report, and restarted just if a file had changed.
- `reconcile_TRY` with bad values and 109 memory limits, and eight comparisons at once on small stacks, some with floating-point traps on. Those ran cleanly with the address and undefined-behavior sanitizers too. A C++ caller builds and runs.
- Chosen values, which are gap 4 below.

Below, both sides start with item-100000 to item-299999, each "in stock". The fallback link is 700 ms and 300 bytes a second, with sizes of 48, 29 and 1,960. Times on the link are for the sample daemon's messages, without journals.

### Bug: keys that the ship adds just before a range is cut are all checked with the shore, a few at a time
**The input.** The shore has "sold out" for item-299999. Compare on the fallback link until 11 of the ship's replies have been taken, which is after 5 round trips. The ship's batch now asks for every 9th entry from item-299959 on, a range of 41 keys. The ship adds the 20,000 keys photo-100000 to photo-119999, and hands in its journal, by itself or with that reply. Nothing else is written.

**The right answer.** That range is listed, which is one more round trip, and about **13 s** in all. README.md says that "a range is always listed if the ship has added over a quarter of its keys since it was cut", and NOTES.md that it "isn't split again". The shore has only 41 keys there. The same journal takes 12.8 s in all if it comes one ship's reply earlier, and 11.0 s if one later.

**What it did.** It cut the range into over 2,200 parts, and asked the shore for each one's fingerprint and then for its listing, though the shore has no key in most of them.

| Keys added | Round trips | Bytes | Time on the link |
|-:|-:|-:|-:|
| 2,000 | 19 | 20,966 | 83 s |
| 20,000 | 129 | 193,366 | **735 s** |
| 200,000 | 1,229 | 1,917,366 | **over 2 hours** |

The journal has to come while a ship's batch that asks for keys to cut at is current, which about half of its batches do. The later the cut, the worse it is. On the main dish it's slight: 200,000 keys after the ship's third reply took 9.3 s and 207,735 bytes, against 2.3 s and 6,858.

### Gaps for the owner to decide
1. **The rule of a quarter can itself cost over an hour, where starting again takes seconds.** The catalogs are the same, and the ship adds photo-100000 to photo-113999 during the first round trip on the fallback link. Then 40,000 of the shore's keys are listed, all of which match: 608 round trips, 1.2 MB and 72 minutes. With 13,000 added it takes 34 s, and a new comparison with all 14,000 takes 13 s. NOTES.md asks for this, and a fix of the bug above should keep it in mind. Should the rule yield when the listing is that large?
2. **The sample store can use one version for two contents, and the report is then wrong with no warning.** The shore has "sold out" for item-250000. It commits a write to item-250001, and the comparison is saved after one round trip and the ship's next reply. The store is loaded afresh without that write, as after a crash, and commits "sold out" for item-100001. It has the same version as before, so the resumed report leaves out item-100001. This breaks the header's rule for versions, and `compare` never writes, so the library isn't at fault. But README.md points to store.c as the example, and a shore that's restored from a backup can repeat a commit number in the same way. Should README.md warn of that?
3. **Checking repairs one at a time is quadratic.** An empty ship has 200,000 missing keys, and hands in a journal after each repair. That took 150 s of CPU time, against 0.07 s for one journal of them all. README.md gives the cost of a journal, but doesn't say to gather writes.
4. **Chosen values hide changes, as README.md warns.** It took 11 s on one core to find values of the form "price N" for the 128 keys from item-150000 on, such that `compare` reports no difference. With a secret put before every value, it reports all 128.
5. **One wrong count can cost six hours.** If the ship's first answer says 0, the whole shore is listed. With one changed key on the fallback link, that's 5.9 MB, where about 2 KB would do. README.md says that such a count "only costs time".
6. **`reconcile_TRY` with a heap saves the process, but loses the comparison.** After `set_batch_bytes` with 0, the next call gives `HEAP_LOST`. With NULL for the heap, the comparison went on to the right report, after that and after an unknown `kind`. README.md recommends `reconcile_TRY` without saying so.
