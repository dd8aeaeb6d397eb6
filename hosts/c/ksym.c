// ksym makes a kernel's symbols, and reads them back. Each command handles its input line by line.
#define _POSIX_C_SOURCE 200809L
#include <errno.h>
#include <inttypes.h>
#include <stdio.h>
#include <stdlib.h>
#include <string.h>

#include "symbols.h"

enum { OK = 0, BAD_INPUT = 1, BAD_USAGE = 2 };

typedef struct {
  FILE *file;
  const char *name;
  char *text;  // The current line, without its ending.
  size_t size, capacity, number;
} Lines;

static _Noreturn void die(const char *what) {
  fprintf(stderr, "ksym: %s: %s\n", what, strerror(errno));
  exit(BAD_INPUT);
}

static bool next_line(Lines *lines) {
  ssize_t size = getline(&lines->text, &lines->capacity, lines->file);
  if (size < 0) {
    if (!feof(lines->file)) die(lines->name);
    free(lines->text);
    return false;
  }
  if (size > 0 && lines->text[size - 1] == '\n') size--;
  if (size > 0 && lines->text[size - 1] == '\r') size--;
  lines->text[size] = '\0';
  lines->size = (size_t)size;
  lines->number++;
  return true;
}

static symbols_Bytes bytes(const char *text, size_t size) {
  return (symbols_Bytes){.data = (const uint8_t *)text, .size = size};
}

// The library's text has no zero byte after it, and is ours to free.
static void put_and_drop(symbols_Text *text, FILE *file) {
  fwrite(text->data, 1, text->size, file);
  symbols_drop_Text(text);
}

// Prints a result as a line, or reports why there's none and returns false.
static bool print_result(symbols_TextOrProblem result, const Lines *input) {
  if (result.kind == symbols_TextOrProblem_ok) {
    put_and_drop(&result.ok, stdout);
    putchar('\n');
    return true;
  }
  symbols_Text why = symbols_explain(&result.failed);
  fprintf(stderr, "ksym: line %zu: ", input->number);
  put_and_drop(&why, stderr);
  fputc('\n', stderr);
  return false;
}

// These two stop at the first bad line, so that each line of output matches its line of input.
static int encode(Lines *input) {
  while (next_line(input)) {
    if (!print_result(symbols_encode(bytes(input->text, input->size)), input)) return BAD_INPUT;
  }
  return OK;
}

static int decode(Lines *input, uint32_t limit) {
  while (next_line(input)) {
    if (!print_result(symbols_decode(bytes(input->text, input->size), limit), input)) return BAD_INPUT;
  }
  return OK;
}

static bool parse_count(const char *text, uint32_t *count) {
  if (*text == '\0' || text[strspn(text, "0123456789")] != '\0') return false;
  unsigned long long value = strtoull(text, NULL, 10);
  *count = (uint32_t)value;
  return value <= UINT32_MAX;
}

static int run(int argc, char **argv) {
  static Lines input = {.name = "standard input"};
  input.file = stdin;

  uint32_t count;
  if (argc == 2 && strcmp(argv[1], "encode") == 0) return encode(&input);
  if (argc == 3 && strcmp(argv[1], "decode") == 0 && parse_count(argv[2], &count)) return decode(&input, count);

  fputs("usage: ksym encode < SIGNATURES\n"
        "       ksym decode LIMIT < SYMBOLS\n",
        stderr);
  return BAD_USAGE;
}

int main(int argc, char **argv) {
  int status = run(argc, argv);
  if (fflush(stdout) != 0 || ferror(stdout)) die("standard output");
  return status;
}
