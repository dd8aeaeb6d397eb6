#include "table.h"

#include <stdlib.h>
#include <string.h>

#include "output.h"

// The edges are the addresses at which places start or end, and they cut memory into stretches.
// All of a stretch is held by the same places, however those overlap.
typedef struct {
  uint64_t address;
  const Place *ending;
} Edge;

struct Table {
  Place *places;
  size_t place_count;
  Edge *edges;  // In rising order with no repeats, from an edge at 0.
  size_t edge_count;

  // A segment tree. Node edge_count + i is the stretch from edge i, and node n lies under node n / 2.
  // A place is entered at the few nodes that together cover its stretches, and each keeps its best.
  const Place **holders;
};

static void *allocate(size_t count, size_t size) {
  void *zeros = calloc(count, size);
  if (!zeros) die(READING_THE_SYMBOLS);
  return zeros;
}

static int compare(uint64_t a, uint64_t b) { return (a > b) - (a < b); }

static int compare_places(const Function *a, const Function *b) {
  return a->start != b->start ? compare(a->start, b->start) : compare(a->size, b->size);
}

// Sorts pointers to functions by start and size, then by name, and then in the file's order.
static int compare_functions(const void *left, const void *right) {
  const Function *a = *(const Function *const *)left, *b = *(const Function *const *)right;
  int order = compare_places(a, b);
  if (order == 0) order = strcmp(a->name, b->name);
  return order != 0 ? order : (a > b) - (a < b);
}

// Counts a name that's new to the place, and keeps those that are shown in the file's order.
static void add_name(Place *place, const Function *function) {
  for (size_t i = 0; i < MAX_SHOWN && function; i++) {
    const Function *other = place->shown[i];
    if (other && other < function) continue;
    place->shown[i] = function;
    function = other;
  }
  place->name_count++;
}

static void gather_places(Table *table, Functions functions) {
  const Function **sorted = allocate(functions.count, sizeof(Function *));
  for (size_t i = 0; i < functions.count; i++) sorted[i] = &functions.items[i];
  qsort(sorted, functions.count, sizeof(Function *), compare_functions);

  table->places = allocate(functions.count, sizeof(Place));
  for (size_t i = 0; i < functions.count; i++) {
    const Function *function = sorted[i];
    bool is_twin = i > 0 && compare_places(sorted[i - 1], function) == 0;
    if (is_twin && strcmp(sorted[i - 1]->name, function->name) == 0) continue;
    if (!is_twin) table->places[table->place_count++] = (Place){.start = function->start, .size = function->size};
    add_name(&table->places[table->place_count - 1], function);
  }
  free(sorted);
}

// The smallest wins, since a function in assembly may lie inside another, and then the first in the file.
static bool is_better(const Place *a, const Place *b) {
  return a->size != b->size ? a->size < b->size : a->shown[0] < b->shown[0];
}

static void keep_better(const Place **best, const Place *other) {
  if (other && (!*best || is_better(other, *best))) *best = other;
}

// A place that reaches the top of memory ends at no address.
static bool has_end(const Place *place) { return place->size <= UINT64_MAX - place->start; }

static int compare_edges(const void *left, const void *right) {
  return compare(((const Edge *)left)->address, ((const Edge *)right)->address);
}

static void list_edges(Table *table) {
  Edge *edges = table->edges = allocate(1 + 2 * table->place_count, sizeof(Edge));
  size_t count = 1;
  for (size_t i = 0; i < table->place_count; i++) {
    const Place *place = &table->places[i];
    edges[count++].address = place->start;
    if (has_end(place)) edges[count++] = (Edge){.address = place->start + place->size, .ending = place};
  }
  qsort(edges, count, sizeof(Edge), compare_edges);

  size_t last = 0;
  for (size_t i = 1; i < count; i++) {
    if (edges[i].address == edges[last].address) {
      keep_better(&edges[last].ending, edges[i].ending);
    } else {
      edges[++last] = edges[i];
    }
  }
  table->edge_count = last + 1;
}

// Returns the index of the last edge at or before the address.
static size_t stretch_of(const Table *table, uint64_t address) {
  size_t low = 0, high = table->edge_count;
  while (high - low > 1) {
    size_t middle = low + (high - low) / 2;
    if (table->edges[middle].address <= address) {
      low = middle;
    } else {
      high = middle;
    }
  }
  return low;
}

static void enter_holders(Table *table) {
  table->holders = allocate(2 * table->edge_count, sizeof(Place *));
  for (size_t i = 0; i < table->place_count; i++) {
    const Place *place = &table->places[i];
    size_t from = stretch_of(table, place->start);
    size_t to = has_end(place) ? stretch_of(table, place->start + place->size) : table->edge_count;
    for (from += table->edge_count, to += table->edge_count; from < to; from /= 2, to /= 2) {
      if (from % 2) keep_better(&table->holders[from++], place);
      if (to % 2) keep_better(&table->holders[--to], place);
    }
  }
}

Table *build_table(Functions functions) {
  Table *table = allocate(1, sizeof(Table));
  gather_places(table, functions);
  list_edges(table);
  enter_holders(table);
  return table;
}

void free_table(Table *table) {
  free(table->places);
  free(table->edges);
  free(table->holders);
  free(table);
}

Readings look_up(const Table *table, uint64_t address) {
  size_t stretch = stretch_of(table, address);
  Readings found = {0};
  for (size_t node = table->edge_count + stretch; node > 0; node /= 2) keep_better(&found.holding, table->holders[node]);
  if (table->edges[stretch].address == address) found.ending = table->edges[stretch].ending;
  return found;
}
