# reconcile

A ship keeps a copy of a large catalog whose master is ashore, and the two differ a little. This library, for C programs, finds the keys that differ without sending the whole catalog over the slow satellite link. It does no input or output itself. Your program, called the daemon here, keeps the storage and the link.

The result is a report that names each differing key as one of these:
- A **missing** key is ashore but not on the ship.
- An **extra** key is on the ship but not ashore.
- A **changed** key is on both sides, with different values.

## Try it
Run this in the project's folder. It builds the library and a sample program, which compares two files over a simulated link. Each line of a file is a key, a tab and a value.

```sh
stet build reconcile.stet --lib c -o out
cc -O2 -iquote out hosts/c/compare.c hosts/c/daemon.c hosts/c/store.c out/libreconcile.a -pthread -lm -o out/compare

cd out
seq 100000 299999 | awk '{ print "item-" $1 "\tin stock" }' >shore.tsv
sed -e '/item-100007/d' -e '/item-250000/s/in stock/sold out/' shore.tsv >ship.tsv
./compare ship.tsv shore.tsv checkpoint 1   # The link fails after one round trip.
./compare ship.tsv shore.tsv checkpoint     # This goes on from there.
```
The two runs print this.
```text
The link failed, and progress is saved. Round trips: 1. Bytes: 2272. Seconds: 0.8.
missing	item-100007
changed	item-250000
Finished. Round trips: 2. Bytes: 9366. Seconds: 1.7.
```
To ship the library, write `stet release` in place of `stet build`, which also checks the proofs and runs the tests.

## How it works
An **entry** is a key with its value, and its **fingerprint** is a hash of the two. The fingerprint of a range of keys is the sum of its entries' fingerprints, so two short answers show whether a whole range matches.

If a range doesn't match, the library either **splits** it into smaller ranges, or has both sides **list** its keys with their fingerprints. It takes the way that it estimates to be quicker, and splits more widely when the delay is long or many keys differ. A range is **settled** once its differences are known, and is **pending** until then. The comparison is finished when every range is settled.

The library asks one side at a time, in a **batch** of requests, and the daemon gives it one **reply** with all the answers. The shore sends a long listing in **pages** that each fit a batch.

With a million keys, on a link of 700 ms and 32,000 bytes a second, listing everything takes 984 s. A comparison takes this long.

| What differs | Round trips | Bytes | Time on the link |
|-|-:|-:|-:|
| Nothing | 1 | 4 KB | 0.8 s |
| One key | 3 | 12 KB | 2.5 s |
| About 100 keys | 6 | 156 KB | 9 s |
| 1% of the keys | 26 | 5.6 MB | 193 s |
| Every key | 158 | 41 MB | 1,402 s |

Each call takes CPU time in proportion to the pending ranges. With a tenth of those keys missing, that comes to about 1 s in all.

If one side lacks a run of consecutive keys, the library looks for the run's ends. Ten runs of 2,000 deleted ashore, out of 200,000 keys, take under 2 minutes at 300 bytes a second, in batches of 1,960 bytes. If the keys are really scattered, looking mostly adds a few percent. The worst that was measured is 23%, with every 20th of 77,000 keys deleted, on that slow link.

## Calling it
This is the daemon's loop, for which you write `send_batch` and `receive_reply`. There's a whole program [below](#catalogs-that-are-being-written). out/reconcile.h documents each function, and hosts/c/store.c shows how to answer a batch.

```c
reconcile_Link link = {.round_trip_ms = 700, .bytes_per_second = 32000};
reconcile_Sizes sizes = {.fingerprint_bytes = 48, .entry_bytes = 29, .batch_bytes = 256 * 1024};
reconcile_Comparison comparison;
reconcile_Comparison_new(&link, &sizes, new_nonce(), &comparison);

// A refused reply changes nothing, so its batch goes again. When to give up is your choice.
int refusals = 0;
for (reconcile_BatchOrNone batch; refusals < 3 && (batch = reconcile_Comparison_next_batch(&comparison)).is_some;) {
  // This is your part. Only a batch for the shore crosses the link.
  send_batch(&batch.value);

  // After a stale reply, wait for the next. Sending the batch again would only make another.
  reconcile_ProgressOrRejection outcome;
  do {
    reconcile_Reply reply = receive_reply(batch.value.side);
    outcome = reconcile_Comparison_accept(&comparison, &reply);
    reply_free(&reply);
  } while (outcome.kind == reconcile_ProgressOrRejection_failed && outcome.failed.kind == reconcile_Rejection_stale);

  reconcile_drop_BatchOrNone(&batch);
  refusals = outcome.kind == reconcile_ProgressOrRejection_failed ? refusals + 1 : 0;
}

reconcile_ReportOrNone report = reconcile_Comparison_report(&comparison);
if (report.is_some) printf("%zu keys differ\n", report.value.differences.size);
reconcile_drop_ReportOrNone(&report);
reconcile_drop_Comparison(&comparison);
```

- **The sizes** are the average bytes that a fingerprint and a listed entry take in your messages, and the most that a batch and its reply should take. Headers, journals and the keys in a listing's request come on top, so leave room if your link has a hard limit.
- **The nonce** is a number that no earlier comparison has had, such as a random one. If you use one again, a late reply to the earlier comparison can hide a change.
- **A request** asks for a range's count, its fingerprint or its entries. A store can keep running totals with `reconcile_Fingerprint_of`, `_plus` and `_minus`, so that it needn't read a range to fingerprint it.
- **A listing** comes with the range's count, which for a full page stops at its last key. Get that from the store, and never from the list's size. Don't shorten a listing to fit a message, but lower `batch_bytes`.
- **A stale reply** is a late or repeated one, and you can ignore it. Any other refusal means a bug in the daemon or damage on the link, so have the same batch answered again.
- **A version** is a number that stands for a catalog's contents. Each reply gives one, and the report names the two that it compares. If a side's version changes, the comparison restarts, unless you give it a [journal](#catalogs-that-are-being-written). A reply that has none needs `journal.is_some` to be false.
- **Never give one version to two contents,** or the report may leave out a change. A commit number can repeat after a crash or a restored backup. So use a hash of the contents, or hash the commit number with a random number that's drawn each time the store is opened. If you can do neither, discard the comparison and its checkpoints after a crash or a restore.

## Outages and crashes
After an outage, call `next_batch` and send the same batch again. To outlive the process, keep the **checkpoint** that `reconcile_Comparison_save` returns, and pass it to `reconcile_Comparison_resume`. Write it to a new file and rename that, so that a failed save leaves the last one.

The process aborts if it runs out of memory, or if you pass a value that the header rules out, such as a size of 0. To survive that, call through `reconcile_TRY`. **A call that `reconcile_TRY` stops loses its heap, and the comparison with it.** So go on from a checkpoint that you keep outside that heap.

## Changing links
When the ship falls back to a slower link, or gets its main one back, the comparison goes on from where it was.

1. Give the new delay and speed to `reconcile_Comparison_set_link`.
2. Give the new batch size to `reconcile_Comparison_set_batch_bytes`. It can be any size from 1 up.
3. Save a checkpoint if you keep them, since an earlier one has the old size.
4. Call `next_batch` again. A batch for the shore now has the new size, and one for the ship is the same.
5. If you still expect a reply to the old batch, wait for it and pass it to `accept`. Otherwise send the new batch. If you send both, the first reply to be taken makes the other stale.

**Falling back to batches of 1,960 bytes lowers the [limit on the shore's added keys](#limits-on-writes) to 65.** Small batches are also slow, so set the size back when you can. Finding 200 differences in 200,000 keys takes 129 round trips at that size, and 6 at 262,144.

## Catalogs that are being written
A **journal** says what one side wrote between two versions, so that the comparison needn't restart. In this program, the shore sells an item before each of its replies. The ship then repairs its copy, and checks the repairs without using the link.

```c
#include <stdio.h>

#include "daemon.h"

static void print_report(const reconcile_Comparison *comparison) {
  reconcile_ReportOrNone report = reconcile_Comparison_report(comparison);
  printf("%zu keys differ\n", report.value.differences.size);
  reconcile_drop_ReportOrNone(&report);
}

static const char *item(int number) {
  static char key[32];
  snprintf(key, sizeof key, "item-%d", number);
  return key;
}

int main(void) {
  Store ship = {0}, shore = {0};
  for (int number = 100000; number < 300000; number++) {
    store_add(&ship, item(number), "in stock");
    store_add(&shore, item(number), "in stock");
  }
  if (!store_seal(&ship) || !store_seal(&shore)) return 1;

  reconcile_Link link = {.round_trip_ms = 700, .bytes_per_second = 32000};
  reconcile_Comparison comparison;
  reconcile_Comparison_new(&link, &message_sizes, new_nonce(), &comparison);

  int sold = 0;
  for (reconcile_BatchOrNone batch; (batch = reconcile_Comparison_next_batch(&comparison)).is_some;) {
    Store *store = batch.value.side == reconcile_Side_shore ? &shore : &ship;
    if (store == &shore) {
      store_write(&shore, item(150000 + 1000 * sold++), "sold out");
      store_commit(&shore);
    }

    // Answer from the latest version. If the batch names another, say what has been written since.
    reconcile_Reply reply = store_reply(store, &batch.value);
    if (batch.value.version.is_some) reply.journal = store_journal(store, batch.value.version.value);
    if (reconcile_Comparison_accept(&comparison, &reply).kind == reconcile_ProgressOrRejection_failed) return 1;
    reply_free(&reply);
    reconcile_drop_BatchOrNone(&batch);
  }
  printf("%d round trips\n", sold);
  print_report(&comparison);

  // A journal can also be handed in by itself, even after the end.
  uint64_t compared = ship.version;
  for (int i = 0; i < sold; i++) store_write(&ship, item(150000 + 1000 * i), "sold out");
  store_commit(&ship);
  reconcile_JournalOrNone repairs = store_journal(&ship, compared);
  reconcile_ProgressOrRejection outcome = reconcile_Comparison_accept_journal(&comparison, reconcile_Side_ship, &repairs.value);
  if (outcome.kind == reconcile_ProgressOrRejection_failed || outcome.ok == reconcile_Progress_restarted) return 1;
  print_report(&comparison);

  journal_free(&repairs);
  reconcile_drop_Comparison(&comparison);
  store_free(&ship);
  store_free(&shore);
}
```
Save that as out/live.c, and run this in the project's folder, with the library from "Try it".
```sh
cc -O2 -iquote out -iquote hosts/c out/live.c hosts/c/daemon.c hosts/c/store.c out/libreconcile.a -pthread -lm -o out/live
out/live
```
```text
3 round trips
3 keys differ
0 keys differ
```
A journal gives each written key once, in key order, with its fingerprint before and after. Either is absent if the key didn't exist. The journal may be empty, and its count has to come from the store. It's refused as `bad_journal` if that count doesn't fit, its keys are out of order or repeated, or its two versions are the same.
- **With a reply,** it has to run from the batch's version to the reply's, or it's a `bad_journal` too. The two are taken together or refused together.
- **By itself,** it can come at any time, even after the end, and the report is then of the new version. It's stale unless it starts from the version that the comparison holds for its side. A ship's journal leaves a batch for the shore as it was. Any other batch may be replaced, so call `next_batch` again and don't wait for the old reply.

### Limits on writes
- **While a batch is out, send the shore's journal with the reply.** A shore's journal by itself makes the reply in flight stale. If one comes during every round trip, every reply is stale, and the comparison never ends.
- **The shore mustn't add keys faster than they can be listed.** A page holds `batch_bytes / entry_bytes` entries. Between one of its replies being taken and the next, the shore may add two fewer keys than that, which is 9,037 with the sizes above and 65 with batches of 1,960 bytes. Keep well under that, since the comparison slows as you near it. There's no limit on changes or deletions.
- **The ship may add any number of keys.** A load costs a few more round trips, and at worst a listing of the few hundred keys on each side of it.
- **Gather repairs into one journal.** Each journal takes time in proportion to its keys, the pending ranges and the differences in the settled ranges that it touches. So 200,000 repairs take minutes of CPU time if they're handed in one at a time, and about 0.1 s together.

## Wrong answers
The report is still right after these faults.
- **A listing has lost entries,** or has keys that are out of order or outside its range. Its reply is refused.
- **Another answer has a wrong count.** If a later listing contradicts it, that listing is dropped and just its range is asked about again. But **one wrong count can cost a listing of the whole shore.** If a ship of 200,000 keys first answers 0, finding one change takes six hours at 300 bytes a second, in place of 12 s.
- **A short listing has had its count lowered to match,** and that side has counted the range before, as the ship always has. The range is asked about again. A daemon that contradicts itself every time keeps the comparison going, until it chooses to give up.

These faults aren't caught, and can make the report wrong.
- **A false answer agrees with all that's been said about its range.** So a short listing from the shore, with its count lowered to match, gets through if the shore hasn't counted the range, as when the ship's catalog is too small to split. So does a page that skips entries and is still full.
- **A key or a fingerprint is altered.** Protect your messages with a checksum.
- **A journal has a false fingerprint, or leaves a write out of both its list and its count.** The report can stay wrong until you start a new comparison.
- **An earlier release took a short listing** before it saved its checkpoint. If you suspect that, start a new comparison.
- **Someone hostile chooses keys or values.** With a few hundred values, they can make two ranges' fingerprints collide within a minute. If that could happen, hash your entries with a secret that the ship and the shore share. Nor is a batch's id safe against chosen keys.

## What's proved
- **The report is right.** It names just the keys that a full comparison of its two versions would, each once and in order. That assumes that fingerprints don't collide, that replies and journals are true, and that a range's fingerprint moves by the sum of its writes. It still holds if any answer's count is wrong, or a listing loses entries and keeps its true count.
- **Every possible key is in exactly one range,** as `reconcile_Comparison_ranges` shows. A key is settled just when both sides have given the same fingerprint and count for its range, or both have listed it and neither listing was dropped. It stays settled until a restart, and nothing more is asked about it.
- **The comparison ends with a report,** while the catalogs hold still and replies are true, whatever came before. Such a reply is only refused if it's stale. A new comparison takes at most 8 replies for each key on the ship, 3 for each ashore, and 4 more. That doesn't show that it's quick.
- **Versions are never mixed.** A reply from another version restarts the comparison, unless it's stale or has a journal. The only other cause of a restart is a journal that writes a differing key, when the other side's fingerprint for it wasn't kept.
- **A listing that has lost entries and kept its count is never used.** The ship's listing only settles a range if it also agrees with the ship's earlier count, which no listing or true answer can make false.
- **A journal is refused in just the cases given above.** Unless it causes a restart, one that comes by itself leaves each range settled or pending as it was.
- **A range that differs is listed unless a split is estimated to cost less,** and then it's split in the way with the lowest estimate. Not every number of parts that NOTES.md allows is weighed, but each is within an eighth of one that is.
- **A reply to the current batch is never stale.** Any other is, unless a change of size has replaced its batch since the last reply was taken.
- **An outage loses only the batch in flight.** A checkpoint resumes as exactly what was saved, and a refused reply or journal changes nothing.
- **A batch for the shore keeps to the latest `batch_bytes`,** going by the sizes that you gave, unless it's just one fingerprint or a page of two entries.
- **Changing links loses nothing.** A new measurement leaves the batch as it was. A new size makes no reply stale, and leaves the ranges, a batch for the ship and a finished report as they were. Setting the same size changes nothing.
- **No index, sum or conversion in the library's own code can fail.** That a SHA-256 digest has 32 bytes is checked on every call.

The proofs assume that memory doesn't run out, and that different batches never share an id, which is a 64-bit hash. The one about checkpoints takes two maps to be the same if they have the same entries in the same order. Most are about a single call, and proofs/whole_run.stet joins them for a whole comparison of catalogs that hold still, at one batch size.

## What's only tested
- The estimates lead to quick comparisons. The table's round trips and bytes are checked, and few matching keys are listed beside deleted runs and the ship's loads.
- A comparison ends while the catalogs are written, within the limits above. A range that the ship keeps adding to is split more widely.
- Journals keep the counts true, so a write isn't taken for a wrong count. A ship's journal leaves a batch for the shore as it was, and a journal by itself makes its own side's reply stale.
- A reply stays stale for good, once it or a later one has been taken.
- An earlier count catches a short listing from the shore whose own count was lowered. Other malformed answers and damaged checkpoints are refused.
- Earlier releases' checkpoints resume, and only they lack the fingerprint of a differing key.
- Pages are as large as a batch allows, and a range has just the keys from its start up to its end.
- The fingerprint functions, the sample programs in hosts/c and `reconcile_TRY` work as described. The examples on this page are run just as they're printed.
