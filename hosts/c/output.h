// Writing answers, and giving up when that or anything else fails.
#pragma once
#include <stdio.h>

#include "symbols.h"

enum { OK = 0, BAD_INPUT = 1, BAD_USAGE = 2 };

// Reports errno, as a failure of `what`, and exits.
_Noreturn void die(const char *what);

// A crashed kernel's log may never end, so a line can't wait for more, and nor can a failed write.
void flush_line(void);

// Writes an LF, and flushes.
void end_line(void);

// The library's text has no zero byte after it, and is ours to free.
void put_and_drop(symbols_Text *text, FILE *file);

// Writes the note for a clone suffix, unless that's empty. An offset is from the start of the piece,
// so the reader has to know which one it is.
void put_suffix(const char *suffix);
