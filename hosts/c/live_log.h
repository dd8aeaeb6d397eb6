// Reads standard input as a log that a stop signal can end. That can't be left to getline, which
// would hide its waits from stopping.c.
#pragma once
#include "line.h"

typedef struct {
  char chunk[1 << 16];
  size_t at, end;  // The part of the chunk that no line has taken yet.
  bool is_over;
} LiveLog;

// Starts the log, and catches the stop signals from here on.
void follow_log(LiveLog *log);

// Reads the next line, with its ending, which the last may lack. Returns false at the end of the log.
bool read_log_line(LiveLog *log, Line *line);
