// A line of the file holds up to two numbers, then a type and then a name:
//
//     0000000000001000 0000000000000020 T kmain
//     0000000000002000 B __bss_start
//                      U puts
//
// Whether it's used and whether it's warned of are separate questions. A tab or a missing ending
// shows that the file isn't as `nm -S` wrote it, so that earns a warning. But a name is the best clue
// to a crash, so the line is still used if its numbers and its type can be read.
#define _POSIX_C_SOURCE 200809L
#include "symbol_file.h"

#include <stdlib.h>
#include <string.h>

#include "line.h"
#include "output.h"
#include "words.h"

typedef struct {
  bool has_ending, has_tab, is_blank;
  uint64_t numbers[2];  // The start, and then the size.
  int number_count;
  char type;         // What follows those numbers, if it's a type, or else 0.
  const char *name;  // The rest of the line after that type and one space, which may be nothing.

  // A type such as B is a number too, so this holds if they begin at any of the first three fields.
  bool has_type_and_name;
} Fields;

// Spaces or tabs may follow a number, but a type has to have a space, since the name begins directly
// after that and is taken just as it is.
static bool is_type(const char *text) { return (isalpha((unsigned char)text[0]) || text[0] == '?') && text[1] == ' '; }

static bool is_type_and_name(const char *text, const char *end) {
  return is_type(text) && text + 1 + strspn(text + 1, " ") < end;
}

// Strips the line's ending, and reads the rest. The name points into the line.
static Fields read_fields(Line *line) {
  Fields fields = {.has_ending = strip_ending(line)};
  const char *at = skip_blanks(line->text), *end = line->text + line->size;
  fields.has_tab = memchr(line->text, '\t', line->size) != NULL;
  fields.is_blank = at == end;

  fields.has_type_and_name = is_type_and_name(at, end);
  while (fields.number_count < 2 && take_hex(&at, &fields.numbers[fields.number_count])) {
    fields.number_count++;
    fields.has_type_and_name |= is_type_and_name(at, end);
  }
  if (is_type(at)) {
    fields.type = at[0];
    fields.name = at + 2;
  }
  return fields;
}

// A line is used if it's code with a size. A size of 0 is how llvm-nm shows that there's none.
static bool is_function(const Fields *fields) {
  return fields->number_count == 2 && fields->numbers[1] > 0 && fields->type && strchr("TtWw", fields->type);
}

// A line is warned of unless `nm -S` could have printed it, for a symbol of any kind.
static bool is_sound(const Fields *fields) {
  return fields->has_ending && !fields->has_tab && (fields->is_blank || fields->has_type_and_name);
}

static void add_function(Functions *functions, size_t *capacity, const Fields *fields) {
  if (functions->count == *capacity) {
    *capacity = *capacity ? 2 * *capacity : 256;
    functions->items = realloc(functions->items, *capacity * sizeof(Function));
    if (!functions->items) die(READING_THE_SYMBOLS);
  }
  char *name = strdup(fields->name);
  if (!name) die(READING_THE_SYMBOLS);
  functions->items[functions->count++] = (Function){.start = fields->numbers[0], .size = fields->numbers[1], .name = name};
}

Functions read_symbol_file(const char *path) {
  FILE *file = fopen(path, "r");
  if (!file) die(path);

  Functions functions = {0};
  size_t capacity = 0;
  bool has_warned = false;
  Line line = {0};
  while (read_line(file, path, &line)) {
    Fields fields = read_fields(&line);
    if (!has_warned && !is_sound(&fields)) {
      fprintf(stderr, "ksym: %s: line %zu: warning: not a whole line of `nm -S`, so names may be missing or wrong\n",
              path, line.number);
      has_warned = true;
    }
    if (is_function(&fields)) add_function(&functions, &capacity, &fields);
  }
  free_line(&line);
  fclose(file);
  return functions;
}

void free_functions(Functions functions) {
  for (size_t i = 0; i < functions.count; i++) free(functions.items[i].name);
  free(functions.items);
}
