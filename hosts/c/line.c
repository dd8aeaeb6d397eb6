#define _POSIX_C_SOURCE 200809L
#include "line.h"

#include <stdlib.h>

#include "output.h"

bool read_line(FILE *file, const char *name, Line *line) {
  ssize_t size = getline(&line->text, &line->capacity, file);
  if (size < 0) {
    if (!feof(file)) die(name);
    return false;
  }
  line->size = (size_t)size;
  line->number++;
  return true;
}

bool strip_ending(Line *line) {
  bool has_ending = line->text[line->size - 1] == '\n';
  if (has_ending) line->size--;
  if (line->size > 0 && line->text[line->size - 1] == '\r') line->size--;
  line->text[line->size] = '\0';
  return has_ending;
}

void free_line(Line *line) { free(line->text); }
