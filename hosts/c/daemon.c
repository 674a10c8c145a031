// The loop that a daemon needs around the director. Start reading at run_daemon, at the end.
#include "daemon.h"
#include <stdio.h>
#include <stdlib.h>

// Checks the result of a call that a correct daemon never has refused.
#define CHECK(Result, call) ({ \
  Result result = (call); \
  if (result.kind == Result##_failed) { \
    fprintf(stderr, "%s was refused, with code %d\n", #call, result.failed); \
    exit(1); \
  } \
  result; \
})

// Unwraps it too.
#define MUST(Result, call) ({ CHECK(Result, call).ok; })

typedef struct {
  burst_Director director;
  burst_OrderOrNone *copies;  // What each disk is doing.
  int64_t copy_time;
  int64_t now;
  Scenario to_come;
  Listener listener;
} Daemon;

static int64_t earlier(int64_t a, int64_t b) { return a < b ? a : b; }

// Tells the director of a longer memory and of new candidates. Returns whether there were any.
static bool pass_on_news(Daemon *daemon) {
  burst_Director *director = &daemon->director;
  Scenario *to_come = &daemon->to_come;
  int64_t now = daemon->now;
  bool has_news = false;

  if (to_come->lengthening && to_come->lengthening->at <= now) {
    CHECK(burst_NothingOrRefusal, burst_Director_lengthen_memory(director, to_come->lengthening->buffer_samples, now));
    to_come->lengthening = NULL;
    has_news = true;
  }
  while (to_come->arrival_count > 0 && to_come->arrivals->reported_at <= now) {
    CHECK(burst_IntOrRefusal, burst_Director_add_candidate(director, &to_come->arrivals->candidate, now));
    to_come->arrivals++;
    to_come->arrival_count--;
    has_news = true;
  }
  return has_news;
}

static int64_t time_of_next_news(const Scenario *to_come) {
  int64_t candidate = to_come->arrival_count > 0 ? to_come->arrivals->reported_at : INT64_MAX;
  return to_come->lengthening ? earlier(candidate, to_come->lengthening->at) : candidate;
}

static int64_t end_of(const Daemon *daemon, const burst_Order *order) {
  return order->ordered_at + daemon->copy_time;
}

// Finishes a copy if it has ended, or has to be stopped. Returns whether its disk is now free.
static bool tend_copy(Daemon *daemon, const burst_Order *order, bool has_news) {
  burst_Director *director = &daemon->director;
  int64_t now = daemon->now;

  if (end_of(daemon, order) <= now) {
    burst_Fate fate = MUST(burst_FateOrRefusal, burst_Director_finish_copy(director, order, burst_Outcome_copied, now));
    // A copy with any other fate can't be trusted, and has to be discarded.
    if (fate == burst_Fate_saved) daemon->listener.on_copy(order, now);
    return true;
  }

  if (!has_news && now <= order->deadline) return false;
  if (!MUST(burst_BoolOrRefusal, burst_Director_should_interrupt(director, order->disk, now))) return false;
  CHECK(burst_FateOrRefusal, burst_Director_finish_copy(director, order, burst_Outcome_try_again, now));
  return true;
}

// Keeps a disk at work. Returns when it next needs a look, if there's no news before then.
static int64_t tend_disk(Daemon *daemon, int64_t disk, bool has_news) {
  burst_OrderOrNone *copy = &daemon->copies[disk];
  bool needs_order = copy->is_some ? tend_copy(daemon, &copy->value, has_news) : has_news;
  if (needs_order) {
    *copy = MUST(burst_OrderOrNoneOrRefusal, burst_Director_next_order(&daemon->director, disk, daemon->now));
  }

  // A copy that's still running just after its deadline is only in the way.
  return copy->is_some ? earlier(end_of(daemon, &copy->value), copy->value.deadline + 1) : INT64_MAX;
}

static void publish_reports(Daemon *daemon) {
  for (;;) {
    burst_ReportOrNone report =
        MUST(burst_ReportOrNoneOrRefusal, burst_Director_take_final_report(&daemon->director, daemon->now));
    if (!report.is_some) return;
    daemon->listener.on_report(&report.value);
    burst_drop_Report(&report.value);
  }
}

static bool has_open_captures(const Daemon *daemon) {
  burst_IntList ids = burst_Director_open_captures(&daemon->director);
  bool has_any = ids.size > 0;
  burst_drop_IntList(&ids);
  return has_any;
}

void run_daemon(const burst_Settings *settings, Scenario scenario, Listener listener) {
  int64_t disks = (int64_t)settings->antennas_per_disk.size, slice = settings->timing.slice_samples;
  Daemon daemon = {
    .copies = calloc((size_t)disks, sizeof(burst_OrderOrNone)),
    .copy_time = settings->timing.copy_samples + scenario.overrun,
    .to_come = scenario,
    .listener = listener,
  };
  if (!daemon.copies) abort();
  burst_Director_new(settings, &daemon.director);
  for (size_t i = 0; i < scenario.source_count; i++) {
    CHECK(burst_IntOrRefusal, burst_Director_add_source(&daemon.director, &scenario.sources[i]));
  }

  for (;;) {
    // Only a new slice, a new candidate or a longer memory can change what a disk should do.
    bool is_slice_recorded = daemon.now % slice == 0;
    bool has_news = pass_on_news(&daemon) || is_slice_recorded;

    int64_t wake = earlier(daemon.now - daemon.now % slice + slice, time_of_next_news(&daemon.to_come));
    for (int64_t disk = 0; disk < disks; disk++) wake = earlier(wake, tend_disk(&daemon, disk, has_news));

    if (is_slice_recorded) {
      publish_reports(&daemon);
      if (daemon.to_come.arrival_count == 0 && !has_open_captures(&daemon)) break;
    }

    // A real daemon would sleep until then, or until a candidate comes or a copy ends.
    daemon.now = wake;
  }

  burst_drop_Director(&daemon.director);
  free(daemon.copies);
}
