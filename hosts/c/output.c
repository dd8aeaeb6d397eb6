#include "output.h"

#include <errno.h>
#include <stdlib.h>
#include <string.h>

_Noreturn void die(const char *what) {
  fprintf(stderr, "ksym: %s: %s\n", what, strerror(errno));
  exit(BAD_INPUT);
}

void flush_line(void) {
  if (fflush(stdout) != 0 || ferror(stdout)) die("standard output");
}

void end_line(void) {
  putchar('\n');
  flush_line();
}

void put_and_drop(symbols_Text *text, FILE *file) {
  fwrite(text->data, 1, text->size, file);
  symbols_drop_Text(text);
}

void put_suffix(const char *suffix) {
  if (*suffix) printf(" [clone %s]", suffix);
}
