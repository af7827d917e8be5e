// Compares two catalog files over a simulated satellite link, and prints the keys that differ.
// Each line of a file is a key, a tab and a value.
#include <errno.h>
#include <stdio.h>
#include <stdlib.h>
#include <string.h>
#include <unistd.h>

#include "daemon.h"

enum { FINISHED = 0, LINK_FAILED = 1, TROUBLE = 2 };

static _Noreturn void give_up(const char *subject, const char *problem) {
  fprintf(stderr, "%s: %s\n", subject, problem);
  exit(TROUBLE);
}

static Store read_catalog(const char *path) {
  FILE *file = fopen(path, "r");
  if (!file) give_up(path, strerror(errno));

  Store store = {0};
  char *line = NULL;
  size_t capacity = 0;
  for (ssize_t size; (size = getline(&line, &capacity, file)) > 0;) {
    if (strlen(line) != (size_t)size) give_up(path, "a line has a zero byte");
    line[strcspn(line, "\n")] = '\0';
    char *tab = strchr(line, '\t');
    if (!tab) give_up(path, "a line has no tab");
    *tab = '\0';
    store_add(&store, line, tab + 1);
  }

  if (ferror(file) || !feof(file)) give_up(path, strerror(errno));
  if (!store_seal(&store)) give_up(path, "a key is repeated");
  free(line);
  fclose(file);
  return store;
}

// Returns false if there's no checkpoint to go on from.
static bool resume(const char *path, reconcile_Comparison *comparison) {
  FILE *file = fopen(path, "rb");
  if (!file && errno == ENOENT) return false;
  if (!file) give_up(path, strerror(errno));

  uint8_t *bytes = NULL;
  size_t size = 0;
  while (!feof(file)) {
    bytes = resize(bytes, size + BUFSIZ, 1);
    size += fread(bytes + size, 1, BUFSIZ, file);
    if (ferror(file)) give_up(path, strerror(errno));
  }
  fclose(file);

  reconcile_ComparisonOrBadCheckpoint resumed = reconcile_Comparison_resume((reconcile_Bytes){bytes, size});
  free(bytes);
  if (resumed.kind == reconcile_ComparisonOrBadCheckpoint_failed) give_up(path, "isn't a usable checkpoint");
  *comparison = resumed.ok;
  return true;
}

// The last checkpoint is only replaced once the new one is whole and on the disk.
static void save(const char *path, const reconcile_Comparison *comparison) {
  char *partial = resize(NULL, strlen(path) + sizeof ".partial", 1);
  sprintf(partial, "%s.partial", path);
  FILE *file = fopen(partial, "wb");
  if (!file) give_up(partial, strerror(errno));

  reconcile_U8List checkpoint = reconcile_Comparison_save(comparison);
  if (fwrite(checkpoint.data, 1, checkpoint.size, file) != checkpoint.size || fflush(file) || fsync(fileno(file))
      || fclose(file) || rename(partial, path)) {
    int error = errno;
    remove(partial);
    give_up(path, strerror(error));
  }
  reconcile_drop_U8List(&checkpoint);
  free(partial);
}

static void print_differences(const reconcile_Comparison *comparison) {
  static const char *const names[] = {
    [reconcile_Kind_missing] = "missing", [reconcile_Kind_extra] = "extra", [reconcile_Kind_changed] = "changed",
  };

  reconcile_ReportOrNone report = reconcile_Comparison_report(comparison);
  for (size_t i = 0; i < report.value.differences.size; i++) {
    const reconcile_Difference *difference = &report.value.differences.data[i];
    printf("%s\t%.*s\n", names[difference->kind], (int)difference->key.size, (const char *)difference->key.data);
  }
  if (fflush(stdout) || ferror(stdout)) give_up("standard output", strerror(errno));
  reconcile_drop_ReportOrNone(&report);
}

int main(int argc, char **argv) {
  if (argc < 3 || argc > 5) give_up("usage", "compare SHIP SHORE [CHECKPOINT [ROUND_TRIPS_BEFORE_OUTAGE]]");
  const char *checkpoint = argc > 3 ? argv[3] : NULL;
  Satellite satellite = {.link = {.round_trip_ms = 700, .bytes_per_second = 32000}};
  if (argc > 4) {
    char *end;
    satellite.outage_after = strtol(argv[4], &end, 10);
    if (*end || satellite.outage_after < 1) give_up(argv[4], "isn't a positive number");
  }

  Store ship = read_catalog(argv[1]), shore = read_catalog(argv[2]);
  reconcile_Comparison comparison;
  if (!checkpoint || !resume(checkpoint, &comparison)) {
    reconcile_Comparison_new(&satellite.link, &message_sizes, new_nonce(), &comparison);
  }

  bool is_finished = run(&comparison, &ship, &shore, &satellite);
  if (is_finished) {
    print_differences(&comparison);
    if (checkpoint && remove(checkpoint) && errno != ENOENT) give_up(checkpoint, strerror(errno));
  } else {
    save(checkpoint, &comparison);
  }

  if (satellite.restarts) fputs("A catalog had changed, so the comparison started again.\n", stderr);
  fprintf(stderr, "%s. Round trips: %ld. Bytes: %ld. Seconds: %.1f.\n",
          is_finished ? "Finished" : "The link failed, and progress is saved",
          satellite.round_trips, satellite.bytes, seconds_used(&satellite));

  reconcile_drop_Comparison(&comparison);
  store_free(&ship);
  store_free(&shore);
  return is_finished ? FINISHED : LINK_FAILED;
}
