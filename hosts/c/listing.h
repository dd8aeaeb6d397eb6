// Writes the listing of a crash log: which lines and words are looked up, and how an answer is shown.
#pragma once
#include "line.h"
#include "table.h"

// This stands for what's cut from a name, as it does in the library. No width can be less than it.
#define MARK "..."

// Writes what one line of the log gives. The line has to be stripped of its ending.
void list_line(const Line *line, const Table *table, uint32_t width);
