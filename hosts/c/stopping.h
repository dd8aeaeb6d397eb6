// A kernel that hangs may leave its last line unfinished, and its log open until someone stops us.
// So a stop signal, which is SIGINT or SIGTERM, first ends the log, and ends us once that line is handled.
#pragma once
#include <stdbool.h>

// From here on, a stop signal ends the program when it exits, or sooner if it's busy.
// A signal that was ignored stays ignored.
void catch_stop_signals(void);

// Waits until standard input can be read. Returns false if a stop signal has come.
bool wait_for_input(void);
