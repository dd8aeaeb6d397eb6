#include "listing.h"

#include <inttypes.h>
#include <string.h>

#include "output.h"
#include "words.h"

static bool has_name(Readings found) { return found.holding || found.ending; }

// A C function's name may be in UTF-8.
static bool continues_character(char byte) { return (byte & 0xc0) == 0x80; }

// A name that the library refuses is printed as it is, since that's still the best clue.
static void print_name(const char *name, uint32_t width) {
  size_t size = strlen(name), end = size_without_clone_suffix(name, size);
  symbols_TextOrProblem line = symbols_fit(bytes(name, end), width);
  if (line.kind == symbols_TextOrProblem_ok) {
    put_and_drop(&line.ok, stdout);
    put_suffix(name + end);
    return;
  }

  size_t kept = size <= width ? size : width - strlen(MARK);
  while (kept > 0 && continues_character(name[kept])) kept--;
  fwrite(name, 1, kept, stdout);
  if (size > width) fputs(MARK, stdout);
  if (line.failed.kind != symbols_Problem_not_a_symbol) {
    symbols_Text why = symbols_explain(&line.failed);
    fputs(" (", stdout);
    put_and_drop(&why, stdout);
    putchar(')');
  }
}

static void print_names(const Place *place, uint32_t width) {
  for (size_t i = 0; i < place->name_count && i < MAX_SHOWN; i++) {
    if (i > 0) fputs(" = ", stdout);
    print_name(place->shown[i]->name, width);
  }
  if (place->name_count > MAX_SHOWN) printf(" [and %zu more]", place->name_count - MAX_SHOWN);
}

static void print_address(uint64_t address, Readings found, uint32_t width) {
  printf("%016" PRIx64 "  ", address);
  if (found.holding) {
    print_names(found.holding, width);
    printf(" +0x%" PRIx64, address - found.holding->start);
  }
  if (found.ending) {
    if (found.holding) fputs(", or ", stdout);
    print_names(found.ending, width);
    printf(" +0x%" PRIx64 " [end]", found.ending->size);
  }
  if (!has_name(found)) fputs("??", stdout);
}

// Takes the text of a hexadecimal number. One that isn't full may well be an error code or a word.
static bool is_full(const char *number) {
  return strspn(number, "0123456789abcdefABCDEF") >= 8 || (number[0] == '0' && tolower((unsigned char)number[1]) == 'x');
}

// Returns the size of the colour code that the text begins with, or 0 if there's none.
static size_t colour_code_size(const char *text) {
  if (text[0] != '\033' || text[1] != '[') return 0;
  size_t letter = 2 + strspn(text + 2, "0123456789;");
  return isalpha((unsigned char)text[letter]) ? letter + 1 : 0;
}

// A word that has no name adds nothing, since most numbers in a register dump aren't code.
static void list_words(const Line *line, const Table *table, uint32_t width) {
  for (const char *at = line->text; at < line->text + line->size;) {
    if (!is_word_byte(*at)) {
      size_t code = colour_code_size(at);
      at += code > 0 ? code : 1;
      continue;
    }

    const char *word = at;
    while (is_word_byte(*at)) at++;
    uint64_t address;
    if (read_hex(word, &address) != at || !is_full(word)) continue;

    Readings found = look_up(table, address);
    if (!has_name(found)) continue;
    fputs("  ", stdout);
    print_address(address, found, width);
    end_line();
  }
}

// A line that isn't just an address is passed through, so a whole crash log can be piped in.
void list_line(const Line *line, const Table *table, uint32_t width) {
  const char *start = skip_blanks(line->text), *rest = start;
  uint64_t address;
  if (take_hex(&rest, &address) && rest == line->text + line->size) {
    Readings found = look_up(table, address);
    if (is_full(start) || has_name(found)) {
      print_address(address, found, width);
      end_line();
      return;
    }
  }
  fwrite(line->text, 1, line->size, stdout);
  end_line();
  list_words(line, table, width);
}
