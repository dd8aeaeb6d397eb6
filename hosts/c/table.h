// Finds the functions that hold an address or end at it.
#pragma once
#include <stdbool.h>

#include "symbol_file.h"

enum { MAX_SHOWN = 3 };

// All the functions with one start and size, which an address can't tell apart.
typedef struct {
  uint64_t start, size;
  size_t name_count;                 // A repeated name counts once.
  const Function *shown[MAX_SHOWN];  // Those with the first different names in the file.
} Place;

// A log doesn't say which of its addresses are return addresses, and that of a function's last call
// is one past its last byte. So an address has two readings, and either may be NULL.
typedef struct {
  const Place *holding, *ending;
} Readings;

typedef struct Table Table;

// Returns a table that's ready for look_up. There has to be a function, and they have to outlive it.
Table *build_table(Functions functions);

void free_table(Table *table);

Readings look_up(const Table *table, uint64_t address);
