// ksym makes a kernel's symbols, makes them readable in any text, and names the addresses in its crash logs.
// Each command handles its input line by line.
#define _POSIX_C_SOURCE 200809L
#include <ctype.h>
#include <inttypes.h>
#include <signal.h>
#include <stdio.h>
#include <stdlib.h>
#include <string.h>

#include "line.h"
#include "live_log.h"
#include "output.h"
#include "symbol_file.h"
#include "symbols.h"
#include "table.h"
#include "words.h"

static const char MARK[] = "...";

// Prints a result as a line, or reports why there's none and returns false.
static bool print_result(symbols_TextOrProblem result, const char *suffix, const Line *line) {
  if (result.kind == symbols_TextOrProblem_ok) {
    put_and_drop(&result.ok, stdout);
    put_suffix(suffix);
    end_line();
    return true;
  }
  symbols_Text why = symbols_explain(&result.failed);
  fprintf(stderr, "ksym: line %zu: ", line->number);
  put_and_drop(&why, stderr);
  fputc('\n', stderr);
  return false;
}

// These two stop at the first bad line, so that each line of output matches its line of input.
static int encode(Line *line) {
  while (read_line(stdin, STANDARD_INPUT, line)) {
    strip_ending(line);
    if (!print_result(symbols_encode(bytes(line->text, line->size)), "", line)) return BAD_INPUT;
  }
  return OK;
}

static int decode(Line *line, uint32_t limit) {
  while (read_line(stdin, STANDARD_INPUT, line)) {
    strip_ending(line);
    size_t end = size_without_clone_suffix(line->text, line->size);
    if (!print_result(symbols_decode(bytes(line->text, end), limit), line->text + end, line)) return BAD_INPUT;
  }
  return OK;
}

// No word, colour code or suffix has a line's ending in it, so each line can be filtered by itself.
static int filter(Line *line, uint32_t width, bool keep_symbols) {
  signal(SIGPIPE, SIG_IGN);  // A closed pipe is then a failed write like any other.
  LiveLog log;
  follow_log(&log);
  while (read_log_line(&log, line)) {
    symbols_U8ListOrProblem shown = symbols_filter(bytes(line->text, line->size), width, UINT32_MAX, keep_symbols);
    if (shown.kind != symbols_U8ListOrProblem_ok) {
      fprintf(stderr, "ksym: line %zu: the filtered line is longer than the limit\n", line->number);
      return BAD_INPUT;
    }
    fwrite(shown.ok.data, 1, shown.ok.size, stdout);
    symbols_drop_U8List(&shown.ok);
    flush_line();
  }
  return OK;
}

static bool has_name(Readings found) { return found.holding || found.ending; }

// A C function's name may be in UTF-8.
static bool continues_character(char byte) { return (byte & 0xc0) == 0x80; }

// A name that the library refuses is printed as it is, since that's still the best clue.
static void print_name(const char *name, uint32_t width) {
  size_t size = strlen(name), end = size_without_clone_suffix(name, size);
  symbols_TextOrProblem line = symbols_fit(bytes(name, end), width);
  if (line.kind == symbols_TextOrProblem_ok) {
    put_and_drop(&line.ok, stdout);
    put_suffix(name + end);
    return;
  }

  size_t kept = size <= width ? size : width - strlen(MARK);
  while (kept > 0 && continues_character(name[kept])) kept--;
  fwrite(name, 1, kept, stdout);
  if (size > width) fputs(MARK, stdout);
  if (line.failed.kind != symbols_Problem_not_a_symbol) {
    symbols_Text why = symbols_explain(&line.failed);
    fputs(" (", stdout);
    put_and_drop(&why, stdout);
    putchar(')');
  }
}

static void print_names(const Place *place, uint32_t width) {
  for (size_t i = 0; i < place->name_count && i < MAX_SHOWN; i++) {
    if (i > 0) fputs(" = ", stdout);
    print_name(place->shown[i]->name, width);
  }
  if (place->name_count > MAX_SHOWN) printf(" [and %zu more]", place->name_count - MAX_SHOWN);
}

static void print_address(uint64_t address, Readings found, uint32_t width) {
  printf("%016" PRIx64 "  ", address);
  if (found.holding) {
    print_names(found.holding, width);
    printf(" +0x%" PRIx64, address - found.holding->start);
  }
  if (found.ending) {
    if (found.holding) fputs(", or ", stdout);
    print_names(found.ending, width);
    printf(" +0x%" PRIx64 " [end]", found.ending->size);
  }
  if (!has_name(found)) fputs("??", stdout);
}

// Takes the text of a hexadecimal number. One that isn't full may well be an error code or a word.
static bool is_full(const char *number) {
  return strspn(number, "0123456789abcdefABCDEF") >= 8 || (number[0] == '0' && tolower((unsigned char)number[1]) == 'x');
}

// Returns the size of the colour code that the text begins with, or 0 if there's none.
static size_t colour_code_size(const char *text) {
  if (text[0] != '\033' || text[1] != '[') return 0;
  size_t letter = 2 + strspn(text + 2, "0123456789;");
  return isalpha((unsigned char)text[letter]) ? letter + 1 : 0;
}

// A word that has no name adds nothing, since most numbers in a register dump aren't code.
static void trace_words(const Line *line, const Table *table, uint32_t width) {
  for (const char *at = line->text; at < line->text + line->size;) {
    if (!is_word_byte(*at)) {
      size_t code = colour_code_size(at);
      at += code > 0 ? code : 1;
      continue;
    }

    const char *word = at;
    while (is_word_byte(*at)) at++;
    uint64_t address;
    if (read_hex(word, &address) != at || !is_full(word)) continue;

    Readings found = look_up(table, address);
    if (!has_name(found)) continue;
    fputs("  ", stdout);
    print_address(address, found, width);
    end_line();
  }
}

// A line that isn't just an address is passed through, so a whole crash log can be piped in.
static void trace_line(const Line *line, const Table *table, uint32_t width) {
  const char *start = skip_blanks(line->text), *rest = start;
  uint64_t address;
  if (take_hex(&rest, &address) && rest == line->text + line->size) {
    Readings found = look_up(table, address);
    if (is_full(start) || has_name(found)) {
      print_address(address, found, width);
      end_line();
      return;
    }
  }
  fwrite(line->text, 1, line->size, stdout);
  end_line();
  trace_words(line, table, width);
}

static int trace(Line *line, const char *path, uint32_t width) {
  Functions functions = read_symbol_file(path);
  if (functions.count == 0) {
    fprintf(stderr, "ksym: %s: no functions with sizes, as `nm -S` lists them\n", path);
    free_functions(functions);
    return BAD_INPUT;
  }

  Table *table = build_table(functions);
  LiveLog log;
  follow_log(&log);
  while (read_log_line(&log, line)) {
    strip_ending(line);
    trace_line(line, table, width);
  }
  free_table(table);
  free_functions(functions);
  return OK;
}

static bool parse_count(const char *text, uint32_t *count) {
  if (*text == '\0' || text[strspn(text, "0123456789")] != '\0') return false;
  unsigned long long value = strtoull(text, NULL, 10);
  *count = (uint32_t)value;
  return value <= UINT32_MAX;
}

static bool parse_width(const char *text, uint32_t *width) { return parse_count(text, width) && *width >= strlen(MARK); }

static int run_command(int argc, char **argv, Line *line) {
  uint32_t count;
  if (argc == 2 && strcmp(argv[1], "encode") == 0) return encode(line);
  if (argc == 3 && strcmp(argv[1], "decode") == 0 && parse_count(argv[2], &count)) return decode(line, count);
  if (argc == 4 && strcmp(argv[1], "trace") == 0 && parse_width(argv[3], &count)) return trace(line, argv[2], count);

  bool keep_symbols = argc == 4 && strcmp(argv[2], "--keep") == 0;
  if ((argc == 3 || keep_symbols) && strcmp(argv[1], "filter") == 0 && parse_width(argv[argc - 1], &count)) {
    return filter(line, count, keep_symbols);
  }

  fputs("usage: ksym encode < SIGNATURES\n"
        "       ksym decode LIMIT < SYMBOLS\n"
        "       ksym trace SYMBOL_FILE WIDTH < CRASH_LOG    (WIDTH is at least 3)\n"
        "       ksym filter [--keep] WIDTH < TEXT           (WIDTH is at least 3)\n",
        stderr);
  return BAD_USAGE;
}

int main(int argc, char **argv) {
  Line line = {0};
  int status = run_command(argc, argv, &line);
  free_line(&line);
  return status;
}
