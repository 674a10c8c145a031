// This is daemon.c with a stopwatch around its calls, so that the daemon itself needn't know about
// the loads. Link it in that file's place.
#include <time.h>
#include "timed_daemon.h"

int64_t reports_from;

static double seconds_now(void) {
  struct timespec time;
  clock_gettime(CLOCK_MONOTONIC, &time);
  return time.tv_sec + time.tv_nsec / 1e9;
}

#define TIMED(kind, call) ({ \
  double start = seconds_now(); \
  __auto_type answer = (call); \
  count_call(kind, seconds_now() - start); \
  answer; \
})

static burst_ReportOrNoneOrRefusal take_report_when_due(burst_Director *director, int64_t now) {
  if (now < reports_from) return (burst_ReportOrNoneOrRefusal){.kind = burst_ReportOrNoneOrRefusal_ok, .ok = {0}};
  return TIMED(REPORT_CALL, burst_Director_take_final_report(director, now));
}

#define burst_Director_add_candidate(...) TIMED(CANDIDATE_CALL, burst_Director_add_candidate(__VA_ARGS__))
#define burst_Director_next_order(...) TIMED(DISK_CALL, burst_Director_next_order(__VA_ARGS__))
#define burst_Director_should_interrupt(...) TIMED(DISK_CALL, burst_Director_should_interrupt(__VA_ARGS__))
#define burst_Director_finish_copy(...) TIMED(DISK_CALL, burst_Director_finish_copy(__VA_ARGS__))
#define burst_Director_take_final_report take_report_when_due

#include "daemon.c"
