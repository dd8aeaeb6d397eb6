// ksym makes a kernel's symbols, makes them readable in any text, and names the addresses in its crash logs.
// This file has its arguments and its four commands, each of which handles its input line by line.
#define _POSIX_C_SOURCE 200809L
#include <signal.h>
#include <stdio.h>
#include <stdlib.h>
#include <string.h>

#include "line.h"
#include "listing.h"
#include "live_log.h"
#include "output.h"
#include "symbol_file.h"
#include "symbols.h"
#include "table.h"
#include "words.h"

// Prints a result as a line, or reports why there's none and returns false.
static bool print_result(symbols_TextOrProblem result, const char *suffix, const Line *line) {
  if (result.kind == symbols_TextOrProblem_ok) {
    put_and_drop(&result.ok, stdout);
    put_suffix(suffix);
    end_line();
    return true;
  }
  symbols_Text why = symbols_explain(&result.failed);
  fprintf(stderr, "ksym: line %zu: ", line->number);
  put_and_drop(&why, stderr);
  fputc('\n', stderr);
  return false;
}

// These two stop at the first bad line, so that each line of output matches its line of input.
static int encode(Line *line) {
  while (read_line(stdin, STANDARD_INPUT, line)) {
    strip_ending(line);
    if (!print_result(symbols_encode(bytes(line->text, line->size)), "", line)) return BAD_INPUT;
  }
  return OK;
}

static int decode(Line *line, uint32_t limit) {
  while (read_line(stdin, STANDARD_INPUT, line)) {
    strip_ending(line);
    size_t end = size_without_clone_suffix(line->text, line->size);
    if (!print_result(symbols_decode(bytes(line->text, end), limit), line->text + end, line)) return BAD_INPUT;
  }
  return OK;
}

// No word, colour code or suffix has a line's ending in it, so each line can be filtered by itself.
static int filter(Line *line, uint32_t width, bool keep_symbols) {
  signal(SIGPIPE, SIG_IGN);  // A closed pipe is then a failed write like any other.
  LiveLog log;
  follow_log(&log);
  while (read_log_line(&log, line)) {
    symbols_U8ListOrProblem shown = symbols_filter(bytes(line->text, line->size), width, UINT32_MAX, keep_symbols);
    if (shown.kind != symbols_U8ListOrProblem_ok) {
      fprintf(stderr, "ksym: line %zu: the filtered line is longer than the limit\n", line->number);
      return BAD_INPUT;
    }
    fwrite(shown.ok.data, 1, shown.ok.size, stdout);
    symbols_drop_U8List(&shown.ok);
    flush_line();
  }
  return OK;
}

static int trace(Line *line, const char *path, uint32_t width) {
  Functions functions = read_symbol_file(path);
  if (functions.count == 0) {
    fprintf(stderr, "ksym: %s: no functions with sizes, as `nm -S` lists them\n", path);
    free_functions(functions);
    return BAD_INPUT;
  }

  Table *table = build_table(functions);
  LiveLog log;
  follow_log(&log);
  while (read_log_line(&log, line)) {
    strip_ending(line);
    list_line(line, table, width);
  }
  free_table(table);
  free_functions(functions);
  return OK;
}

static bool parse_count(const char *text, uint32_t *count) {
  if (*text == '\0' || text[strspn(text, "0123456789")] != '\0') return false;
  unsigned long long value = strtoull(text, NULL, 10);
  *count = (uint32_t)value;
  return value <= UINT32_MAX;
}

static bool parse_width(const char *text, uint32_t *width) { return parse_count(text, width) && *width >= strlen(MARK); }

static int run_command(int argc, char **argv, Line *line) {
  uint32_t count;
  if (argc == 2 && strcmp(argv[1], "encode") == 0) return encode(line);
  if (argc == 3 && strcmp(argv[1], "decode") == 0 && parse_count(argv[2], &count)) return decode(line, count);
  if (argc == 4 && strcmp(argv[1], "trace") == 0 && parse_width(argv[3], &count)) return trace(line, argv[2], count);

  bool keep_symbols = argc == 4 && strcmp(argv[2], "--keep") == 0;
  if ((argc == 3 || keep_symbols) && strcmp(argv[1], "filter") == 0 && parse_width(argv[argc - 1], &count)) {
    return filter(line, count, keep_symbols);
  }

  fputs("usage: ksym encode < SIGNATURES\n"
        "       ksym decode LIMIT < SYMBOLS\n"
        "       ksym trace SYMBOL_FILE WIDTH < CRASH_LOG    (WIDTH is at least 3)\n"
        "       ksym filter [--keep] WIDTH < TEXT           (WIDTH is at least 3)\n",
        stderr);
  return BAD_USAGE;
}

int main(int argc, char **argv) {
  Line line = {0};
  int status = run_command(argc, argv, &line);
  free_line(&line);
  return status;
}
