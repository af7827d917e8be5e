# reconcile

A library for C programs that finds the keys that differ between a ship's catalog and the copy ashore, over a slow link. It compares fingerprints of key ranges, and splits the ranges that don't match. The longer the link's delay and the more differences it has seen, the more widely it splits. It does no input or output: your daemon keeps the storage and the link, and answers batches of requests.

## Try it
This builds the library and a small caller, which compares two files over a simulated satellite link.

```sh
stet release reconcile.stet --lib c -o out
cc -O2 -iquote out hosts/c/compare.c hosts/c/daemon.c hosts/c/store.c out/libreconcile.a -pthread -lm -o out/compare

cd out
seq 100000 299999 | awk '{ print "item-" $1 "\tin stock" }' >shore.tsv
sed -e '/item-100007/d' -e '/item-250000/s/in stock/sold out/' shore.tsv >ship.tsv
./compare ship.tsv shore.tsv checkpoint 1   # The link fails after one round trip.
./compare ship.tsv shore.tsv checkpoint     # This goes on from there.
```
```text
The link failed, and progress is saved. Round trips: 1. Bytes: 2272. Seconds: 0.8.
missing	item-100007
changed	item-250000
Finished. Round trips: 2. Bytes: 9366. Seconds: 1.7.
```

## Calling it
```c
reconcile_Link link = {.round_trip_ms = 700, .bytes_per_second = 32000};
reconcile_Sizes sizes = {.fingerprint_bytes = 48, .entry_bytes = 29, .batch_bytes = 256 * 1024};
reconcile_Comparison comparison;
reconcile_Comparison_new(&link, &sizes, new_nonce(), &comparison);

// A refused reply changes nothing, so its batch goes again. When to give up is your choice.
int refusals = 0;
for (reconcile_BatchOrNone batch; refusals < 3 && (batch = reconcile_Comparison_next_batch(&comparison)).is_some;) {
  // This is your part. Only a batch for the shore crosses the link.
  send_batch(&batch.value);

  // After a stale reply, wait for the next. Sending the batch again would only make another.
  reconcile_ProgressOrRejection outcome;
  do {
    reconcile_Reply reply = receive_reply(batch.value.side);
    outcome = reconcile_Comparison_accept(&comparison, &reply);
    reply_free(&reply);
  } while (outcome.kind == reconcile_ProgressOrRejection_failed && outcome.failed.kind == reconcile_Rejection_stale);

  reconcile_drop_BatchOrNone(&batch);
  refusals = outcome.kind == reconcile_ProgressOrRejection_failed ? refusals + 1 : 0;
}

reconcile_ReportOrNone report = reconcile_Comparison_report(&comparison);
if (report.is_some) printf("%zu keys differ\n", report.value.differences.size);
reconcile_drop_ReportOrNone(&report);
reconcile_drop_Comparison(&comparison);
```
out/reconcile.h documents each function, and hosts/c/store.c shows how to answer.

- **Requests** ask for a range's count, its fingerprint, or its entries. `reconcile_Fingerprint_of`, `_plus` and `_minus` let a store keep running totals, so that it needn't read a range to fingerprint it.
- **A listing** comes with a count, which is how many entries the range has. For a page that has reached its limit, count only as far as its last key. Get the count from the store, and never from the list's size. Don't cut a listing short to fit a message, since it will be refused. Give a smaller `batch_bytes` instead.
- **The nonce** is a number that no earlier comparison has had, such as a random one. If you use one again, a late reply to the earlier comparison can be taken for a new one, and hide a change.
- **Versions.** Each reply says which version of the catalog it's from. If that changes, the comparison starts again, unless you give it a [journal](#catalogs-that-are-being-written). A reply that has none needs `journal.is_some` to be false. The report names the two versions that it compares.
- **Never give one version to two contents.** The library can't tell, and the report may then leave out a change. A store that's restored from a backup, or loses commits in a crash, can repeat a commit number. So use a hash of the contents, as hosts/c/store.c does, or hash the commit number with a random number that's drawn each time the store is opened. If you can do neither, throw away the comparison and its checkpoints after a restore or a crash on either side, and start a new one.
- **Outages.** `next_batch` gives the same batch until it's answered, or a journal or a change of size replaces it, so send it again. To outlive the process, keep what `reconcile_Comparison_save` returns, and pass it to `_resume`. Write it to a new file and rename that, so that a failed save leaves the last one. `_set_link` takes a new measurement of the link, `_set_batch_bytes` takes a [new batch size](#changing-links), and `_ranges` shows what's settled and pending.
- **A refused reply** that isn't stale means a bug in the daemon, or damage on the link. The fault is in that reply, so have the same batch answered again.
- **The process aborts** if it runs out of memory, or if you pass a value that C's types allow but the header doesn't, such as a size of 0 or an unknown `kind`. Call through `reconcile_TRY` to survive that.

With a million keys, on a link of 700 ms and 32 KB/s, where listing everything takes 984 s:

| What differs | Round trips | Bytes | Time on the link |
|-|-:|-:|-:|
| Nothing | 1 | 4 KB | 0.8 s |
| One key | 3 | 12 KB | 2.5 s |
| About 100 keys | 6 | 156 KB | 9 s |
| 1% of the keys | 26 | 5.6 MB | 193 s |
| Every key | 158 | 41 MB | 1,402 s |

Each call takes time in proportion to the pending ranges. With a tenth of those keys missing, the whole comparison takes about 1 s of CPU time, in batches of 256 KB or of 1,400 bytes.

**Runs of keys that one side lacks** are found by their ends, and only those that the ship lacks cross the link. Ten runs of 2,000 deleted ashore, out of 200,000 keys, take under 2 minutes at 300 bytes a second in batches of 1,960.
- **The rule.** While both sides have 400 keys or more in a range, the library expects a gap between their counts to be runs. In a smaller range it expects scattered keys, if no range in the batch matched.
- **The limit.** So up to 400 matching keys may be listed at each end of a run, and more only if that's estimated to be quicker than further round trips. If runs are under 800 keys apart, that can be all the keys between them.
- **The cost.** Keys that really are scattered mostly take a few percent longer for this. The worst that was measured is 23%, with every 20th of 77,000 keys deleted, on that slow link.

## Changing links
When the ship falls back to a slow link, or gets its dish back, the comparison goes on from where it was:

1. Give the new delay and speed to `reconcile_Comparison_set_link`.
2. Give the new batch size to `reconcile_Comparison_set_batch_bytes`. It can be any size from 1 up, at any time. The sizes of a fingerprint and of an entry stay fixed.
3. Save a checkpoint if you keep them, since an earlier one has the old size.
4. Drop the batch that you hold, and call `next_batch` again. A batch for the shore is now of the new size, whether that's smaller or larger. A batch for the ship is the same.
5. If a reply to the old batch may still come, pass it to `accept` as usual when it does. It's taken however many times the size has changed, even after a `resume`. Otherwise send the new batch.

If you send both batches, the first reply to be taken makes the other stale, and its bytes are wasted. So wait for a reply that you still expect. A shore's journal by itself makes both stale.

Later choices between listing and splitting go by the new size. Set it back when the dish returns: with 200,000 keys and 200 differences, batches of 1,960 bytes take 129 round trips, and batches of 262,144 take 6. Setting the size that's in force changes nothing.

## Catalogs that are being written
A journal says what one side wrote between two versions, so that the comparison can go on. In this daemon, the shore sells an item before each of its replies. The ship then makes its repairs, and checks them without using the link.

```c
#include <stdio.h>

#include "daemon.h"

static void print_report(const reconcile_Comparison *comparison) {
  reconcile_ReportOrNone report = reconcile_Comparison_report(comparison);
  printf("%zu keys differ\n", report.value.differences.size);
  reconcile_drop_ReportOrNone(&report);
}

static const char *item(int number) {
  static char key[32];
  snprintf(key, sizeof key, "item-%d", number);
  return key;
}

int main(void) {
  Store ship = {0}, shore = {0};
  for (int number = 100000; number < 300000; number++) {
    store_add(&ship, item(number), "in stock");
    store_add(&shore, item(number), "in stock");
  }
  if (!store_seal(&ship) || !store_seal(&shore)) return 1;

  reconcile_Link link = {.round_trip_ms = 700, .bytes_per_second = 32000};
  reconcile_Comparison comparison;
  reconcile_Comparison_new(&link, &message_sizes, new_nonce(), &comparison);

  int sold = 0;
  for (reconcile_BatchOrNone batch; (batch = reconcile_Comparison_next_batch(&comparison)).is_some;) {
    Store *store = batch.value.side == reconcile_Side_shore ? &shore : &ship;
    if (store == &shore) {
      store_write(&shore, item(150000 + 1000 * sold++), "sold out");
      store_commit(&shore);
    }

    // Answer from the latest version. If the batch names another, say what has been written since.
    reconcile_Reply reply = store_reply(store, &batch.value);
    if (batch.value.version.is_some) reply.journal = store_journal(store, batch.value.version.value);
    if (reconcile_Comparison_accept(&comparison, &reply).kind == reconcile_ProgressOrRejection_failed) return 1;
    reply_free(&reply);
    reconcile_drop_BatchOrNone(&batch);
  }
  printf("%d round trips\n", sold);
  print_report(&comparison);

  // A journal can also be handed in by itself, even after the end.
  uint64_t compared = ship.version;
  for (int i = 0; i < sold; i++) store_write(&ship, item(150000 + 1000 * i), "sold out");
  store_commit(&ship);
  reconcile_JournalOrNone repairs = store_journal(&ship, compared);
  reconcile_ProgressOrRejection outcome = reconcile_Comparison_accept_journal(&comparison, reconcile_Side_ship, &repairs.value);
  if (outcome.kind == reconcile_ProgressOrRejection_failed || outcome.ok == reconcile_Progress_restarted) return 1;
  print_report(&comparison);

  journal_free(&repairs);
  reconcile_drop_Comparison(&comparison);
  store_free(&ship);
  store_free(&shore);
}
```
Save that as out/live.c, and run it with the library from "Try it".
```sh
cc -O2 -iquote out -iquote hosts/c out/live.c hosts/c/daemon.c hosts/c/store.c out/libreconcile.a -pthread -lm -o out/live
out/live
```
```text
3 round trips
3 keys differ
0 keys differ
```
- **A journal** names both versions, and gives each key that was written between them once, in key order, with its fingerprint before and after. Either is absent if the key didn't exist. Get its count from the store. It may be empty, and it doesn't count toward `batch_bytes`. A range's fingerprint has to be the sum of its entries', by `reconcile_Fingerprint_plus`.
- **With a reply,** it runs from the batch's version to the reply's. The two are taken together or refused together.
- **By itself,** it can come at any time, and is stale unless it starts from the version that the comparison holds for its side. A ship's journal leaves a batch for the shore as it was. Any other batch may be replaced, and its reply is then stale, so call `next_batch` again and don't wait for another reply.
- **It's refused** as `bad_journal` if its count doesn't fit, its keys are out of order or repeated, its versions are the same, or it doesn't run from its reply's batch to that reply.
- **A settled key stays settled,** even if it's written, and a finished comparison stays finished. The report is then of the new version.
- **The limit.** A page holds `batch_bytes / entry_bytes` entries, which is 9,039 with the sizes above. That goes by the size in force, so it's only 67 on a link of 1,960 bytes. The comparison ends if, between one of the shore's replies being taken and the next, the shore adds at most two fewer keys than that. The nearer it comes, the longer that takes, so keep well under it. There's no limit on changes or deletions, or on the keys that the ship adds.
- **A load of new keys on the ship** costs a few more round trips, whenever it comes, and at worst a listing of the few hundred keys on each side of it. If it's over a quarter of a pending range's keys, the least number of parts in a split doubles, for that range and all that's cut from it. So a range that the ship keeps swamping is split ever more widely, until it's cheaper to list. With 200,000 keys before every reply, each time just after the shore's last, about 700 matching keys are listed.
- **A checkpoint from before journals** lacks the fingerprints of the differences that it had found. If a journal writes one of those keys, and the other side has it, the comparison starts again, and the call returns `restarted`.

With 200,000 keys, 200 differences take 6 round trips. They take 7 if both sides write 16 keys before every reply. A journal takes time in proportion to its keys, the pending ranges, and the differences in each settled range that it touches, which is about 0.1 s for a million. A checkpoint holds a fingerprint or two for each difference.

## Wrong answers
These are caught, with or without journals:
- **A listing that has lost entries,** from either side and from anywhere in any page. It no longer fits its count, so it's refused as a bad answer, and nothing changes. So is one whose own count doesn't fit, or whose keys are out of order or outside the range.
- **A wrong count in any other answer.** If a later listing contradicts it, that listing is dropped and just its range is asked about again. There's no restart, and what's settled stays settled. A count that nothing contradicts only costs time.
- **A short listing whose count was lowered to match, if that side has counted the range before.** The ship always has, since it's asked for a count before it lists a range, which costs nothing on the link. The library can't tell this from an earlier wrong count, so it asks again in the same way. There's no limit on that, so a daemon that contradicts itself every time keeps the comparison going, until it chooses to give up.

These aren't caught, and can make the report wrong:
- **A false answer that agrees with all that's been said about its range.** So a short listing from the shore, whose count was lowered to match, gets through if there's no earlier count. The shore has given none when the ship's catalog is too small to split. It also gets through if it's a page that skips entries and still reaches its limit.
- **An altered key or fingerprint.** Protect your messages with a checksum.
- **A false fingerprint in a journal, or a write that's left out of both a journal and its count.** The report can then stay wrong until you start a new comparison.
- **A short listing that an earlier release had already taken.** Its checkpoint resumes with all that it holds, so if you suspect one, start a new comparison.
- **Chosen keys or values.** A sum of hashes finds accidental differences, but someone who can choose a few hundred values can make two ranges collide in about a minute. If that could happen, hash your entries with a secret that the ship and the shore share, which needs no change to the library. Nor is a batch's id safe against someone who chooses keys.

## What's proved
- **Coverage.** Every possible key is in exactly one range, settled or pending.
- **Settled and pending.** A key is shown as settled just when the two sides have given the same fingerprint and count for its range, or both have listed it and neither listing was dropped. It then stays settled until a restart, even through journals, and nothing more is asked about it.
- **The right answer.** A report names just the keys that a full comparison of its two versions would, each once and in order. That's provided that:
  - No fingerprints collide.
  - Replies are true, apart from two kinds of damage: any count may be wrong, and any listing may lose entries if it keeps its true count. A reply with no journal may hold anything, if its version isn't one that led to the report.
  - Journals are true, and each range's fingerprint moves by the sum of its writes.
- **Whole listings.** A reply is never used if one of its listings has lost entries and kept its count.
- **The ship's listings.** One only settles a range if it has just as many entries as the count that's held from the ship. No listing can make that count false, and nor can any true answer. So a short one settles nothing, even if its own count was lowered to match. That a journal keeps the held count true is only tested.
- **One version.** A reply from another version than its batch names starts the comparison afresh, unless it's stale or has a journal. The only other cause of a restart is a journal that writes a key that differed, when the other side's fingerprint wasn't kept.
- **Journals.** One is refused in just the cases that are [listed above](#catalogs-that-are-being-written), and then nothing changes. One that's followed by itself leaves each range settled or pending as it was, so a finished comparison stays finished.
- **The cheaper way.** When a range's fingerprints differ, it's listed unless a split is estimated to cost less, and then it's split in the way with the lowest estimate. That the estimates are good isn't proved.
  - An estimate goes by both sides' counts, the link, the sizes, and how many of that batch's ranges differed. The first is made before the shore is heard, so it takes the ship's count for both.
  - Not every number of parts is weighed, but each from the range's least to the most that the ship's keys allow is within an eighth of one that is.
  - That least is doubled if the ship has added over a quarter of the range's keys since it was cut. Counting those keys, starting the least at two and handing it on to the parts are only tested.
- **Late replies.** A reply to the current batch is never stale. Any other is refused as stale, unless a change of size has replaced its batch since the last reply was taken. That a reply stays stale for good, once it or a later one has been taken, is only tested.
- **Outages.** A refused reply changes nothing, a new measurement of the link leaves the batch as it was, and a checkpoint resumes as exactly what was saved.
- **The batch size.** A batch for the shore keeps to the latest `batch_bytes`, unless it's just one fingerprint or a page of two entries. That's counting `fingerprint_bytes` for each fingerprint, `entry_bytes` for each entry that a page may hold, and nothing else. Headers, journals and the keys in a listing's request can take your real messages over it, so leave room if your link has a hard limit.
- **Changing the size.** The ranges, a batch for the ship and a finished report stay as they were, and no reply becomes stale. The answer is still right and the comparison still ends, through any changes, and with replies of an earlier size. Setting the size that's in force changes nothing.
- **It ends.** While the catalogs hold still, a true reply is only refused if it's stale, and each that's taken without a journal brings the end nearer. That holds whatever came before, including wrong counts, journals and changes of version. There's a report just when there's no batch left. With true replies, a new comparison takes at most 8 replies for each key on the ship, 3 for each ashore, and 4 more. That shows that it ends, and not that it's quick.
- No index, sum or conversion in the library's own code can fail.

A reply is matched to its batch by the id, which is a 64-bit hash of the nonce, the side, the version and the requests. So all of this takes it that different batches' ids don't collide.

Most of these are claims about one call. proofs/whole_run.stet puts them together for a plain daemon, with catalogs that hold still and one batch size, and proves that its whole comparison ends with the right answer.

## What's only tested
- The estimates themselves, which the proofs take as given. Larger runs from C check the time on the link, the table's round trips and bytes, and that few matching keys are listed beside deleted runs and the ship's loads.
- That other answers of the wrong form and damaged checkpoints are noticed, that earlier releases' checkpoints resume, and that pages are as large as a batch allows.
- That an earlier count catches a short listing from the shore whose own count was lowered to match.
- That a comparison ends while the catalogs are being written, up to the limit. That needs the shore's replies to be taken, and none is if a shore's journal comes by itself during every round trip.
- That a write isn't taken for a wrong count, that a ship's journal leaves a batch for the shore as it was, even one that a change of size replaced, that a journal by itself makes its own side's reply in flight stale, and that only an earlier release's checkpoint lacks a fingerprint.
- Which keys a range has, which the proofs take as given.
- The fingerprint functions, the C caller with its store's versions, and the two examples in C, which tests run just as they're printed.

One assumption is checked at run time, by a panic: that a SHA-256 digest has 32 bytes. The proofs also take it that memory doesn't run out, and the one about checkpoints that two maps are the same if they have the same entries in the same order.
