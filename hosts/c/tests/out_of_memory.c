// Tries what README.md says of running out of memory. test_library.py runs each case, by its name.
#include <assert.h>
#include <stdio.h>
#include <stdlib.h>
#include <string.h>

#include "symbols.h"

static const char SIGNATURE[] = "fs::Cache<Page>::swap(Vec<Inode>, Vec<Inode>) -> Option<Page>";
static const char SYMBOL[] = "_K2fs5CacheN4PageG4swapN3Vec5InodeG_jLC6OptiondGTE";

static symbols_Bytes bytes(const char *text) {
  return (symbols_Bytes){.data = (const uint8_t *)text, .size = strlen(text)};
}

static symbols_TextOrProblem encode(void) { return symbols_encode(bytes(SIGNATURE)); }
static symbols_TextOrProblem decode(void) { return symbols_decode(bytes(SYMBOL), 100); }
static symbols_TextOrProblem fit(void) { return symbols_fit(bytes(SYMBOL), 58); }
static symbols_TextOrProblem fit_name(void) { return symbols_fit(bytes(SYMBOL), 22); }
static symbols_TextOrProblem fit_plain(void) { return symbols_fit(bytes("handle_page_fault_in_kernel_mode"), 28); }

static symbols_TextOrProblem explain(void) {
  symbols_Problem problem = {.kind = symbols_Problem_bad_symbol, .bad_symbol = 7};
  return (symbols_TextOrProblem){.kind = symbols_TextOrProblem_ok, .ok = symbols_explain(&problem)};
}

// A symbol alone is filtered to its signature, which encodes to the symbol again.
static symbols_TextOrProblem filter_and_encode(void) {
  symbols_U8ListOrProblem shown = symbols_filter(bytes(SYMBOL), 100, 100, false);
  assert(shown.kind == symbols_U8ListOrProblem_ok);
  symbols_TextOrProblem symbol = symbols_encode((symbols_Bytes){.data = shown.ok.data, .size = shown.ok.size});
  symbols_drop_U8List(&shown.ok);
  return symbol;
}

// An allocator that gives out only so many blocks.
typedef struct {
  size_t allowed, held;
} Budget;

static void *allocate(void *context, size_t size) {
  Budget *budget = context;
  if (budget->allowed == 0) return NULL;
  budget->allowed--;
  budget->held++;
  return malloc(size);
}

static void release(void *context, void *block) {
  ((Budget *)context)->held--;
  free(block);
}

// Lets the call run out of memory at each of its allocations in turn, until it has enough.
static void starve(symbols_TextOrProblem (*call)(void), const char *expected) {
  // This is static, since a local that changes around a symbols_TRY may be lost in its jump.
  static size_t allowed;
  for (allowed = 0;; allowed++) {
    assert(allowed < 1000);
    Budget budget = {.allowed = allowed};
    symbols_Heap heap = {.allocate = allocate, .release = release, .context = &budget};
    symbols_TextOrProblem result;
    symbols_TryStatus status = symbols_TRY(&heap, result = call());
    if (status == symbols_RETURNED) {
      assert(allowed > 0 && result.kind == symbols_TextOrProblem_ok);
      assert(result.ok.size == strlen(expected) && memcmp(result.ok.data, expected, result.ok.size) == 0);
      assert(symbols_TRY(&heap, symbols_drop_Text(&result.ok)) == symbols_RETURNED);
      assert(budget.held == 0);
      return;
    }

    assert(status == symbols_OUT_OF_MEMORY && budget.held == 0);
    assert(symbols_TRY(&heap, result = call()) == symbols_HEAP_LOST);
  }
}

static void *allocate_nothing(size_t size) { return (void)size, NULL; }
static void *resize_nothing(void *block, size_t size) { return (void)block, (void)size, NULL; }

int main(int argc, char **argv) {
  assert(argc >= 2);
  if (strcmp(argv[1], "starved") == 0) {
    starve(encode, SYMBOL);
    starve(decode, SIGNATURE);
    starve(fit, "fs::Cache<Page>::swap(Vec<Inode>, Vec<...>) -> Option<...>");
    starve(fit_name, "...::swap...");
    starve(fit_plain, "handle_page_fault_in_kern...");
    starve(filter_and_encode, SYMBOL);
    starve(explain, "damaged symbol, at byte 7");
  } else if (strcmp(argv[1], "capped") == 0) {
    // The symbol stands for more text than the heap may hold, though less than the limit.
    symbols_Heap heap = {.limit = 1 << 20};
    assert(symbols_TRY(&heap, symbols_decode(bytes(argv[2]), UINT32_MAX)) == symbols_OUT_OF_MEMORY);
  } else if (strcmp(argv[1], "limited") == 0) {
    // The answer would take more than the heap may hold, so the filter has to stop at its limit.
    symbols_Heap heap = {.limit = 16 << 20};
    symbols_U8ListOrProblem result;
    uint32_t width = (uint32_t)strtoul(argv[3], NULL, 10);
    assert(symbols_TRY(&heap, result = symbols_filter(bytes(argv[2]), width, 1000000, false)) == symbols_RETURNED);
    assert(result.kind == symbols_U8ListOrProblem_failed && result.failed.kind == symbols_Problem_too_long);
  } else if (strcmp(argv[1], "unguarded") == 0) {
    static const symbols_Allocator nothing = {allocate_nothing, allocate_nothing, resize_nothing, free};
    symbols_use_allocator(&nothing);
    decode();
  }
  puts("carried on");
}
