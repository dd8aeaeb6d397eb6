// The words, numbers and clone suffixes that symbol files and logs have in common.
#pragma once
#include <ctype.h>

#include "symbols.h"

// Lends some text to the library.
static inline symbols_Bytes bytes(const char *text, size_t size) {
  return (symbols_Bytes){.data = (const uint8_t *)text, .size = size};
}

static inline bool is_word_byte(char byte) { return isalnum((unsigned char)byte) || byte == '_'; }

// An optimizer names the pieces and copies of a function by adding words to its symbol, each after
// a dot, as in `.cold` or `.isra.0`. A name that isn't just words and such dots has no suffix.
//
// `suffix_size` in src/filter.stet has the same rule for a suffix, so change the two together.
size_t size_without_clone_suffix(const char *name, size_t size);

// Moves past any spaces and tabs.
const char *skip_blanks(const char *text);

// Reads a hexadecimal number, with or without 0x. Returns its end, or NULL if there's none that fits.
const char *read_hex(const char *text, uint64_t *number);

// Reads a hexadecimal number that blanks or a zero byte follow, and moves past it and those blanks.
// If there's none, it returns false and doesn't move.
bool take_hex(const char **text, uint64_t *number);
