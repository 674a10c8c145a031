#include "daemon.h"
#include <stdio.h>
#include <stdlib.h>

// Checks the result of a call that a correct daemon never has refused.
#define CHECK(Result, call) ({ \
  Result result = (call); \
  if (result.kind == Result##_failed) { \
    fprintf(stderr, "%s was refused, with code %d\n", #call, result.failed); \
    exit(1); \
  } \
  result; \
})

// Unwraps it too.
#define MUST(Result, call) ({ CHECK(Result, call).ok; })

typedef struct {
  burst_Director director;
  burst_OrderOrNone *copies;  // What each disk is doing.
  int64_t copy_samples;
  int64_t now;
  Listener listener;
} Daemon;

static int64_t end_of(const Daemon *daemon, const burst_Order *order) {
  return order->ordered_at + daemon->copy_samples;
}

// Ends a disk's copy if it's done or in the way, and starts its next. Returns when that will end.
static int64_t tend_disk(Daemon *daemon, int64_t disk, bool has_news) {
  burst_Director *director = &daemon->director;
  burst_OrderOrNone *copy = &daemon->copies[disk];
  int64_t now = daemon->now;

  if (copy->is_some) {
    bool is_done = end_of(daemon, &copy->value) <= now;
    if (is_done) {
      daemon->listener.on_copy(&copy->value, now);
    } else if (!has_news || !MUST(burst_BoolOrRefusal, burst_Director_should_interrupt(director, disk, now))) {
      return end_of(daemon, &copy->value);
    }
    burst_Outcome outcome = is_done ? burst_Outcome_copied : burst_Outcome_try_again;
    MUST(burst_FateOrRefusal, burst_Director_finish_copy(director, &copy->value, outcome, now));
  } else if (!has_news) {
    return INT64_MAX;
  }

  *copy = MUST(burst_OrderOrNoneOrRefusal, burst_Director_next_order(director, disk, now));
  return copy->is_some ? end_of(daemon, &copy->value) : INT64_MAX;
}

static void publish_reports(Daemon *daemon) {
  for (;;) {
    burst_ReportOrNone report =
        MUST(burst_ReportOrNoneOrRefusal, burst_Director_take_final_report(&daemon->director, daemon->now));
    if (!report.is_some) return;
    daemon->listener.on_report(&report.value);
    burst_drop_Report(&report.value);
  }
}

static bool has_open_captures(const Daemon *daemon) {
  burst_IntList ids = burst_Director_open_captures(&daemon->director);
  bool has_any = ids.size > 0;
  burst_drop_IntList(&ids);
  return has_any;
}

void run_daemon(const burst_Settings *settings, const burst_Source *sources, size_t source_count,
                const Arrival *arrivals, size_t count, const Lengthening *lengthening, Listener listener) {
  int64_t disks = (int64_t)settings->antennas_per_disk.size, slice = settings->timing.slice_samples;
  Daemon daemon = {.copy_samples = settings->timing.copy_samples, .listener = listener};
  daemon.copies = calloc((size_t)disks, sizeof *daemon.copies);
  if (!daemon.copies) abort();
  burst_Director_new(settings, &daemon.director);
  for (size_t i = 0; i < source_count; i++) {
    MUST(burst_IntOrRefusal, burst_Director_add_source(&daemon.director, &sources[i]));
  }

  for (size_t next = 0;;) {
    // Only a new slice, a new candidate or a longer memory can give work to a disk that had none.
    bool has_news = daemon.now % slice == 0;
    if (lengthening && lengthening->at <= daemon.now) {
      CHECK(burst_NothingOrRefusal,
            burst_Director_lengthen_memory(&daemon.director, lengthening->buffer_samples, daemon.now));
      lengthening = NULL;
      has_news = true;
    }
    for (; next < count && arrivals[next].reported_at <= daemon.now; next++) {
      MUST(burst_IntOrRefusal, burst_Director_add_candidate(&daemon.director, &arrivals[next].candidate, daemon.now));
      has_news = true;
    }

    int64_t wake = daemon.now - daemon.now % slice + slice;
    if (next < count && arrivals[next].reported_at < wake) wake = arrivals[next].reported_at;
    if (lengthening && lengthening->at < wake) wake = lengthening->at;
    for (int64_t disk = 0; disk < disks; disk++) {
      int64_t ends_at = tend_disk(&daemon, disk, has_news);
      if (ends_at < wake) wake = ends_at;
    }

    if (daemon.now % slice == 0) {
      publish_reports(&daemon);
      if (next == count && !has_open_captures(&daemon)) break;
    }
    daemon.now = wake;
  }

  burst_drop_Director(&daemon.director);
  free(daemon.copies);
}
