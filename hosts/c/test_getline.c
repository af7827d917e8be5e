// Takes the place of getline in a test build. At a line that begins with "huge", it fails as glibc's
// does when a line won't fit in memory, which sets neither of the stream's flags.
#include <errno.h>
#include <stdio.h>
#include <string.h>

ssize_t getline(char **line, size_t *capacity, FILE *file) {
  ssize_t size = getdelim(line, capacity, '\n', file);
  if (size < 0 || strncmp(*line, "huge", 4)) return size;
  errno = ENOMEM;
  return -1;
}
