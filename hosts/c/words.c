#include "words.h"

#include <errno.h>
#include <stdlib.h>
#include <string.h>

size_t size_without_clone_suffix(const char *name, size_t size) {
  size_t end = size;
  for (size_t at = size; at-- > 0;) {
    if (name[at] == '.' && at + 1 < end) {
      end = at;
    } else if (!is_word_byte(name[at])) {
      return size;
    }
  }
  return end;
}

const char *skip_blanks(const char *text) { return text + strspn(text, " \t"); }

const char *read_hex(const char *text, uint64_t *number) {
  if (!isxdigit((unsigned char)*text)) return NULL;
  char *end;
  errno = 0;
  *number = strtoull(text, &end, 16);
  return errno == 0 ? end : NULL;
}

bool take_hex(const char **text, uint64_t *number) {
  const char *end = read_hex(*text, number);
  if (!end) return false;
  const char *next = skip_blanks(end);
  if (next == end && *end != '\0') return false;
  *text = next;
  return true;
}
