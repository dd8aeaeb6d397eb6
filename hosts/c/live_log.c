#define _POSIX_C_SOURCE 200809L
#include "live_log.h"

#include <stdlib.h>
#include <string.h>
#include <unistd.h>

#include "output.h"
#include "stopping.h"

void follow_log(LiveLog *log) {
  log->at = log->end = 0;
  log->is_over = false;
  catch_stop_signals();
}

// A stop signal counts as the end of input.
static void read_chunk(LiveLog *log) {
  ssize_t size = wait_for_input() ? read(STDIN_FILENO, log->chunk, sizeof log->chunk) : 0;
  if (size < 0) die(STANDARD_INPUT);
  log->at = 0;
  log->end = (size_t)size;
  log->is_over = size == 0;
}

static void append(Line *line, const char *text, size_t size) {
  if (line->size + size >= line->capacity) {
    line->capacity = 2 * (line->size + size) + 1;
    line->text = realloc(line->text, line->capacity);
    if (!line->text) die(STANDARD_INPUT);
  }
  memcpy(line->text + line->size, text, size);
  line->size += size;
}

bool read_log_line(LiveLog *log, Line *line) {
  line->size = 0;
  for (const char *ending = NULL; !ending && !log->is_over;) {
    if (log->at == log->end) read_chunk(log);
    const char *rest = log->chunk + log->at;
    ending = memchr(rest, '\n', log->end - log->at);
    size_t size = ending ? (size_t)(ending + 1 - rest) : log->end - log->at;
    append(line, rest, size);
    log->at += size;
  }
  if (line->size == 0) return false;
  line->number++;
  return true;
}
