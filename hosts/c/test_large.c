// Compares large catalogs through the C interface, on several links. Each result has to be exactly
// the differences that were planted, and to arrive in time. The argument is the number of keys.
#include <stdio.h>
#include <stdlib.h>
#include <string.h>
#include <time.h>

#include "daemon.h"

enum { SAME = -1 };

// Says how the key with this number differs, as a reconcile_Kind or SAME.
typedef int Pattern(long number, long count);

static uint64_t scramble(long number) {
  uint64_t bits = ((uint64_t)number + 1) * 0x9e3779b97f4a7c15;
  bits = (bits ^ bits >> 30) * 0xbf58476d1ce4e5b9;
  return (bits ^ bits >> 27) >> 8;
}

static int one_in(long rarity, long number) {
  return scramble(number) % (uint64_t)rarity == 0 ? (int)(scramble(~number) % 3) : SAME;
}

static int no_keys(long number, long count) { return (void)number, (void)count, SAME; }
static int one_key(long number, long count) { return number == count / 3 ? reconcile_Kind_changed : SAME; }
static int about_100_keys(long number, long count) { return one_in(count / 100, number); }
static int one_percent(long number, long count) { return (void)count, one_in(100, number); }
static int new_run(long number, long count) { return number >= count - 5000 ? reconcile_Kind_missing : SAME; }
static int repriced_run(long number, long count) { return labs(number - count / 2) < 2500 ? reconcile_Kind_changed : SAME; }
static int every_key(long number, long count) { return (void)number, (void)count, reconcile_Kind_changed; }
static int empty_ship(long number, long count) { return (void)number, (void)count, reconcile_Kind_missing; }

// The last column is the most that it may take, as a share of the time to list the whole catalog.
static const struct { const char *name; Pattern *pattern; double most; } cases[] = {
  {"no keys", no_keys, 0.03},
  {"one key", one_key, 0.06},
  {"about 100 keys", about_100_keys, 0.1},
  {"5,000 new keys in a row", new_run, 0.1},
  {"5,000 changes in a row", repriced_run, 0.1},
  {"1% of keys", one_percent, 0.3},
  {"every key", every_key, 1.5},
  {"an empty ship", empty_ship, 1.01},
};

static const reconcile_Link links[] = {
  {.round_trip_ms = 40, .bytes_per_second = 32000},
  {.round_trip_ms = 700, .bytes_per_second = 32000},
  {.round_trip_ms = 700, .bytes_per_second = 1000000},
};

// What README.md's rows took on its link, with a million keys, when listings had no counts. They may
// take 5% more bytes than that. The last column is what they took before there were journals, and they
// have to take just that, in the same round trips.
static const struct { Pattern *pattern; long round_trips, bytes, exact_bytes; } budgets[] = {
  {no_keys, 1, 4000, 4000},
  {one_key, 3, 12330, 12334},
  {about_100_keys, 6, 155544, 156012},
  {one_percent, 26, 5564148, 5603044},
  {every_key, 158, 40735072, 41308768},
};

static void expect(bool is_true, const char *what) {
  if (is_true) return;
  printf("FAILED: %s\n", what);
  exit(1);
}

static const char *key_of(long number) {
  static char key[32];
  snprintf(key, sizeof key, "sku-%08ld", number);
  return key;
}

static void expect_planted(const reconcile_DifferenceList *found, Pattern *pattern, long count) {
  size_t at = 0;
  for (long number = 0; number < count; number++) {
    int kind = pattern(number, count);
    if (kind == SAME) continue;
    expect(at < found->size, "every difference is found");

    const reconcile_Difference *difference = &found->data[at++];
    const char *key = key_of(number);
    expect(difference->key.size == strlen(key) && !memcmp(difference->key.data, key, strlen(key)), "the key is right");
    expect(difference->kind == kind, "the kind is right");
  }
  expect(at == found->size, "nothing else is reported");
}

// Runs a comparison, with an outage and a checkpoint after the first round trip, the second, the
// fourth and so on.
static reconcile_Report compare(const Store *ship, const Store *shore, Satellite *satellite) {
  reconcile_Comparison comparison;
  reconcile_Comparison_new(&satellite->link, &message_sizes, new_nonce(), &comparison);
  for (satellite->outage_after = 1; !run(&comparison, ship, shore, satellite); satellite->outage_after *= 2) {
    reconcile_U8List saved = reconcile_Comparison_save(&comparison);
    reconcile_drop_Comparison(&comparison);
    reconcile_ComparisonOrBadCheckpoint resumed = reconcile_Comparison_resume((reconcile_Bytes){saved.data, saved.size});
    expect(resumed.kind == reconcile_ComparisonOrBadCheckpoint_ok, "a checkpoint can be resumed");
    comparison = resumed.ok;
    reconcile_drop_U8List(&saved);
  }

  reconcile_ReportOrNone report = reconcile_Comparison_report(&comparison);
  expect(report.is_some, "a finished comparison has a report");
  reconcile_drop_Comparison(&comparison);
  return report.value;
}

static double seconds_to_list(long count, reconcile_Link link) {
  long bytes = count * message_sizes.entry_bytes;
  return seconds_used(&(Satellite){.link = link, .round_trips = bytes / message_sizes.batch_bytes + 1, .bytes = bytes});
}

static void expect_within_budget(Pattern *pattern, long count, const Satellite *satellite) {
  if (count != 1000000 || satellite->link.round_trip_ms != 700 || satellite->link.bytes_per_second != 32000) return;
  for (size_t i = 0; i < sizeof budgets / sizeof *budgets; i++) {
    if (budgets[i].pattern != pattern) continue;
    expect(satellite->round_trips == budgets[i].round_trips, "it keeps to its round trips");
    expect(satellite->bytes * 100 <= budgets[i].bytes * 105, "it keeps to its bytes");
    expect(satellite->bytes == budgets[i].exact_bytes, "it takes the bytes that it did before journals");
  }
}

int main(int argc, char **argv) {
  long count = argc == 2 ? atol(argv[1]) : 0;
  expect(count >= 1000000, "the argument is at least a million");

  printf("%-24s %8s %8s %6s %10s %9s %9s %6s\n", "what differs", "delay ms", "bytes/s", "trips", "bytes", "seconds", "listing", "cpu s");
  for (size_t i = 0; i < sizeof cases / sizeof *cases; i++) {
    Store ship = {0}, shore = {0};
    for (long number = 0; number < count; number++) {
      int kind = cases[i].pattern(number, count);
      if (kind != reconcile_Kind_missing) store_add(&ship, key_of(number), "old");
      if (kind != reconcile_Kind_extra) store_add(&shore, key_of(number), kind == reconcile_Kind_changed ? "new" : "old");
    }
    expect(store_seal(&ship) && store_seal(&shore), "the keys are distinct");

    for (size_t j = 0; j < sizeof links / sizeof *links; j++) {
      Satellite satellite = {.link = links[j]};
      clock_t start = clock();
      reconcile_Report report = compare(&ship, &shore, &satellite);
      double seconds = seconds_used(&satellite), listing = seconds_to_list(count, links[j]);
      printf("%-24s %8u %8u %6ld %10ld %9.1f %9.1f %6.2f\n", cases[i].name, links[j].round_trip_ms, links[j].bytes_per_second,
             satellite.round_trips, satellite.bytes, seconds, listing, (double)(clock() - start) / CLOCKS_PER_SEC);

      expect_planted(&report.differences, cases[i].pattern, count);
      expect(report.ship_version == ship.version && report.shore_version == shore.version, "the versions are right");
      expect(seconds <= cases[i].most * listing, "it's quick enough");
      expect_within_budget(cases[i].pattern, count, &satellite);
      reconcile_drop_Report(&report);
    }
    store_free(&ship);
    store_free(&shore);
  }
}
