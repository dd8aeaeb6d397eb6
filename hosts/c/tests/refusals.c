// Makes the call that its arguments name, and prints why the library refuses it. test_library.py runs this.
// Usage: refusals decode|fit|fit_packed SYMBOL LIMIT_OR_WIDTH
#include <assert.h>
#include <stdio.h>
#include <stdlib.h>
#include <string.h>

#include "symbols.h"

static symbols_TextOrProblem call(const char *name, symbols_Bytes symbol, uint32_t count) {
  if (strcmp(name, "decode") == 0) return symbols_decode(symbol, count);
  if (strcmp(name, "fit") == 0) return symbols_fit(symbol, count);
  assert(strcmp(name, "fit_packed") == 0);
  return symbols_fit_packed(symbol, count);
}

static const char *kind_of(symbols_Problem problem) {
  if (problem.kind == symbols_Problem_too_narrow) return "too_narrow";
  assert(problem.kind == symbols_Problem_bad_symbol);
  return "bad_symbol";
}

int main(int argc, char **argv) {
  assert(argc == 4);
  symbols_Bytes symbol = {.data = (const uint8_t *)argv[2], .size = strlen(argv[2])};
  symbols_TextOrProblem result = call(argv[1], symbol, (uint32_t)atoi(argv[3]));
  assert(result.kind == symbols_TextOrProblem_failed);

  symbols_Text why = symbols_explain(&result.failed);
  printf("%s: %.*s\n", kind_of(result.failed), (int)why.size, why.data);
  symbols_drop_Text(&why);
}
