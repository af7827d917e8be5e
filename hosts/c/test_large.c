// Compares large catalogs through the C interface, on several links. Each result has to be exactly
// the differences that were planted, and to arrive in time. The argument is the number of keys.
#include <stdio.h>
#include <stdlib.h>
#include <time.h>

#include "test_run.h"

enum { SAME = -1 };

// Says how the key with this number differs, as a reconcile_Kind or SAME.
typedef int Pattern(long number, long count);

static uint64_t scramble(long number) {
  uint64_t bits = ((uint64_t)number + 1) * 0x9e3779b97f4a7c15;
  bits = (bits ^ bits >> 30) * 0xbf58476d1ce4e5b9;
  return (bits ^ bits >> 27) >> 8;
}

static int one_in(long rarity, long number) {
  return scramble(number) % (uint64_t)rarity == 0 ? (int)(scramble(~number) % 3) : SAME;
}

static int no_keys(long number, long count) { return (void)number, (void)count, SAME; }
static int one_key(long number, long count) { return number == count / 3 ? reconcile_Kind_changed : SAME; }
static int about_100_keys(long number, long count) { return one_in(count / 100, number); }
static int one_percent(long number, long count) { return (void)count, one_in(100, number); }
static int new_run(long number, long count) { return number >= count - 5000 ? reconcile_Kind_missing : SAME; }
static int repriced_run(long number, long count) { return labs(number - count / 2) < 2500 ? reconcile_Kind_changed : SAME; }
static int every_key(long number, long count) { return (void)number, (void)count, reconcile_Kind_changed; }
static int empty_ship(long number, long count) { return (void)number, (void)count, reconcile_Kind_missing; }

// The last column is the most that it may take, as a share of the time to list the whole catalog.
static const struct { const char *name; Pattern *pattern; double most; } cases[] = {
  {"no keys", no_keys, 0.03},
  {"one key", one_key, 0.06},
  {"about 100 keys", about_100_keys, 0.1},
  {"5,000 new keys in a row", new_run, 0.1},
  {"5,000 changes in a row", repriced_run, 0.1},
  {"1% of keys", one_percent, 0.3},
  {"every key", every_key, 1.5},
  {"an empty ship", empty_ship, 1.01},
};

static const reconcile_Link links[] = {
  {.round_trip_ms = 40, .bytes_per_second = 32000},
  {.round_trip_ms = 700, .bytes_per_second = 32000},
  {.round_trip_ms = 700, .bytes_per_second = 1000000},
};

// README.md's rows take just these round trips and bytes, on its link and with a million keys.
static const struct { Pattern *pattern; long round_trips, bytes; } readme_rows[] = {
  {no_keys, 1, 4000},
  {one_key, 3, 12334},
  {about_100_keys, 6, 156012},
  {one_percent, 26, 5603044},
  {every_key, 158, 41308768},
};

static const char *sku(long number) {
  static char key[32];
  snprintf(key, sizeof key, "sku-%08ld", number);
  return key;
}

static void expect_planted(const reconcile_DifferenceList *found, Pattern *pattern, long count) {
  size_t at = 0;
  for (long number = 0; number < count; number++) {
    int kind = pattern(number, count);
    if (kind == SAME) continue;
    expect(at < found->size, "every difference is found");

    const reconcile_Difference *difference = &found->data[at++];
    reconcile_U8List key = key_of(sku(number));
    expect(compare_keys(&difference->key, &key) == 0, "the key is right");
    expect(difference->kind == kind, "the kind is right");
  }
  expect(at == found->size, "nothing else is reported");
}

// Runs a comparison by the sample daemon's own loop, with an outage and a checkpoint after the first round
// trip, the second, the fourth and so on.
static reconcile_Report compare(const Store *ship, const Store *shore, Satellite *satellite) {
  Run test = start((Route){satellite->link, dish.batch_bytes}, *ship, *shore);
  for (satellite->outage_after = 1; !run(&test.comparison, ship, shore, satellite); satellite->outage_after *= 2) {
    save_and_resume(&test);
  }

  reconcile_ReportOrNone report = reconcile_Comparison_report(&test.comparison);
  expect(report.is_some, "a finished comparison has a report");
  reconcile_drop_Comparison(&test.comparison);
  return report.value;
}

static double seconds_to_list(long count, reconcile_Link link) {
  long bytes = count * message_sizes.entry_bytes;
  return seconds_used(&(Satellite){.link = link, .round_trips = bytes / message_sizes.batch_bytes + 1, .bytes = bytes});
}

static void expect_readme_row(Pattern *pattern, long count, const Satellite *satellite) {
  if (count != 1000000 || satellite->link.round_trip_ms != 700 || satellite->link.bytes_per_second != 32000) return;
  for (size_t i = 0; i < sizeof readme_rows / sizeof *readme_rows; i++) {
    if (readme_rows[i].pattern != pattern) continue;
    expect(satellite->round_trips == readme_rows[i].round_trips, "it takes the README's round trips");
    expect(satellite->bytes == readme_rows[i].bytes, "it takes the README's bytes");
  }
}

int main(int argc, char **argv) {
  long count = argc == 2 ? atol(argv[1]) : 0;
  expect(count >= 1000000, "the argument is at least a million");

  printf("%-24s %8s %8s %6s %10s %9s %9s %6s\n", "what differs", "delay ms", "bytes/s", "trips", "bytes", "seconds", "listing", "cpu s");
  for (size_t i = 0; i < sizeof cases / sizeof *cases; i++) {
    name_test(cases[i].name);
    Store ship = {0}, shore = {0};
    for (long number = 0; number < count; number++) {
      int kind = cases[i].pattern(number, count);
      if (kind != reconcile_Kind_missing) store_add(&ship, sku(number), "old");
      if (kind != reconcile_Kind_extra) store_add(&shore, sku(number), kind == reconcile_Kind_changed ? "new" : "old");
    }
    expect(store_seal(&ship) && store_seal(&shore), "the keys are distinct");

    for (size_t j = 0; j < sizeof links / sizeof *links; j++) {
      Satellite satellite = {.link = links[j]};
      clock_t start = clock();
      reconcile_Report report = compare(&ship, &shore, &satellite);
      double seconds = seconds_used(&satellite), listing = seconds_to_list(count, links[j]);
      printf("%-24s %8u %8u %6ld %10ld %9.1f %9.1f %6.2f\n", cases[i].name, links[j].round_trip_ms, links[j].bytes_per_second,
             satellite.round_trips, satellite.bytes, seconds, listing, (double)(clock() - start) / CLOCKS_PER_SEC);

      expect_planted(&report.differences, cases[i].pattern, count);
      expect(report.ship_version == ship.version && report.shore_version == shore.version, "the versions are right");
      expect(seconds <= cases[i].most * listing, "it's quick enough");
      expect_readme_row(cases[i].pattern, count, &satellite);
      reconcile_drop_Report(&report);
    }
    store_free(&ship);
    store_free(&shore);
  }
}
