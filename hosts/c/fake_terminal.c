// Stands in for showkeys' terminal and clock, so that a test can choose the timing exactly. Link it
// with --wrap for poll, read, clock_gettime and fflush.
//
// Standard input has numbers: the milliseconds that each redraw takes, and then a time of arrival
// and a byte, for each byte in order. The terminal hangs up long after the last.
#include <poll.h>
#include <stdio.h>
#include <time.h>
#include <unistd.h>

enum { HANGUP = -1, HANGUP_DELAY_MS = 60000 };

static long now_ms, redraw_ms, arrival_ms;
static int next_byte, is_redraw_due;

static void load_next_byte(void) {
  if (scanf("%ld %d", &arrival_ms, &next_byte) == 2) return;
  arrival_ms += HANGUP_DELAY_MS;
  next_byte = HANGUP;
}

__attribute__((constructor)) static void start(void) {
  if (scanf("%ld", &redraw_ms) != 1) _exit(2);
  load_next_byte();
}

int __wrap_poll(struct pollfd *files, nfds_t count, int timeout_ms) {
  (void)files, (void)count;
  if (timeout_ms >= 0 && now_ms + timeout_ms < arrival_ms) {
    now_ms += timeout_ms;
    return 0;
  }
  if (now_ms < arrival_ms) now_ms = arrival_ms;
  return 1;
}

ssize_t __wrap_read(int file, unsigned char *buffer, size_t capacity) {
  (void)file;
  size_t size = 0;
  for (; size < capacity && arrival_ms <= now_ms && next_byte != HANGUP; load_next_byte()) {
    buffer[size++] = (unsigned char)next_byte;
  }
  is_redraw_due = 1;
  return (ssize_t)size;
}

int __wrap_clock_gettime(clockid_t clock, struct timespec *now) {
  (void)clock;
  *now = (struct timespec){.tv_sec = now_ms / 1000, .tv_nsec = now_ms % 1000 * 1000000};
  return 0;
}

// The first flush after a read is the redraw. What was printed is written when the program exits.
int __wrap_fflush(FILE *stream) {
  (void)stream;
  if (is_redraw_due) now_ms += redraw_ms;
  is_redraw_due = 0;
  return 0;
}
