// Reads the functions from a symbol file, which is what `nm -S` prints.
#pragma once
#include <stddef.h>
#include <stdint.h>

// What an error names, if the functions or their table don't fit in memory.
#define READING_THE_SYMBOLS "reading the symbols"

typedef struct {
  uint64_t start, size;  // The size is never 0.
  char *name;
} Function;

typedef struct {
  Function *items;  // In the file's order.
  size_t count;
} Functions;

// Warns of the first line that isn't sound, and exits if the file can't be read.
Functions read_symbol_file(const char *path);

void free_functions(Functions functions);
