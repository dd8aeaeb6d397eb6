// A line of input, and reading one from a file. live_log.h reads one from a log.
#pragma once
#include <stdbool.h>
#include <stdio.h>

#define STANDARD_INPUT "standard input"

// Start with all zeros, read each line into the same Line, and then call free_line.
typedef struct {
  char *text;  // It may have zero bytes in it, and has room for one after it.
  size_t size, capacity;
  size_t number;  // The first line is 1.
} Line;

// Reads the next line, with its ending. Returns false at the end of the file. `name` is for an error.
bool read_line(FILE *file, const char *name, Line *line);

// Drops an LF and then one CR from the line's end, and puts a zero byte after what's left.
// Returns whether there was an LF.
bool strip_ending(Line *line);

void free_line(Line *line);
