#define _POSIX_C_SOURCE 200809L
#include "stopping.h"

#include <errno.h>
#include <poll.h>
#include <signal.h>
#include <stdlib.h>
#include <sys/select.h>
#include <sys/time.h>
#include <unistd.h>

enum { PAUSE_MS = 100, GRACE_MS = 250 };

// What we're doing when a signal comes.
enum {
  BUSY,     // We're anywhere but in wait_for_input.
  WAITING,  // We had to wait, but input came within PAUSE_MS.
  PAUSED,   // No input came for PAUSE_MS.
};

// A signal handler takes no argument of ours, so these have to be static.
static sigset_t stop_signals;
static volatile sig_atomic_t activity = BUSY, stop_signal, has_deadline;

static bool input_comes_within(int ms) {
  struct pollfd input = {.fd = STDIN_FILENO, .events = POLLIN};
  return poll(&input, 1, ms) > 0 && (input.revents & POLLIN);
}

typedef enum { NO_TIME, GRACE_PERIOD, ALL_THE_TIME } TimeLeft;

// The policy: how long we may go on with what we've read, once a stop signal comes.
static TimeLeft time_left(bool is_second_signal) {
  // A second signal stops a last line that's stuck. That can't be at once, since `timeout` sends two.
  if (is_second_signal) return GRACE_PERIOD;

  // The log has paused, so these are the kernel's last words.
  if (activity == PAUSED) return ALL_THE_TIME;

  // We're behind the log, so our line isn't its last.
  if (activity == BUSY && input_comes_within(0)) return NO_TIME;

  // This may be the last line, but even a flood of input has short waits, and its line may be huge.
  return GRACE_PERIOD;
}

static void end_if_stopped(void) {
  if (!stop_signal) return;
  signal(stop_signal, SIG_DFL);
  raise(stop_signal);
}

static void on_deadline(int number) {
  (void)number;
  end_if_stopped();
}

// More signals don't put the deadline off.
static void start_grace_period(void) {
  if (has_deadline) return;
  has_deadline = true;
  signal(SIGALRM, on_deadline);
  setitimer(ITIMER_REAL, &(struct itimerval){.it_value.tv_usec = GRACE_MS * 1000}, NULL);
}

static void on_stop_signal(int number) {
  int saved_errno = errno;
  bool is_second_signal = stop_signal != 0;
  stop_signal = number;
  signal(SIGPIPE, SIG_IGN);  // Ctrl-C may have ended our reader too, and then the loss is reported.
  switch (time_left(is_second_signal)) {
    case NO_TIME: end_if_stopped(); break;
    case GRACE_PERIOD: start_grace_period(); break;
    case ALL_THE_TIME: break;
  }
  errno = saved_errno;
}

static void catch_unless_ignored(int number) {
  struct sigaction action;
  sigaction(number, NULL, &action);
  if (action.sa_handler == SIG_IGN) return;
  action = (struct sigaction){.sa_handler = on_stop_signal, .sa_mask = stop_signals, .sa_flags = SA_RESTART};
  sigaction(number, &action, NULL);
}

void catch_stop_signals(void) {
  sigemptyset(&stop_signals);
  sigaddset(&stop_signals, SIGINT);
  sigaddset(&stop_signals, SIGTERM);
  catch_unless_ignored(SIGINT);
  catch_unless_ignored(SIGTERM);
  atexit(end_if_stopped);

  sigset_t deadline;  // Whoever started us may have blocked it.
  sigemptyset(&deadline);
  sigaddset(&deadline, SIGALRM);
  sigprocmask(SIG_UNBLOCK, &deadline, NULL);
}

// Signals are held back until pselect. So none slips in before it, and one that comes as a pause
// begins still finds us PAUSED.
bool wait_for_input(void) {
  sigset_t usual;
  sigprocmask(SIG_BLOCK, &stop_signals, &usual);
  if (!stop_signal && !input_comes_within(0)) {
    activity = input_comes_within(PAUSE_MS) ? WAITING : PAUSED;
    fd_set input;
    FD_ZERO(&input);
    FD_SET(STDIN_FILENO, &input);
    pselect(STDIN_FILENO + 1, &input, NULL, NULL, NULL, &usual);
  }
  sigprocmask(SIG_SETMASK, &usual, NULL);
  activity = BUSY;
  return !stop_signal;
}
