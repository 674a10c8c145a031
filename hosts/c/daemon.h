// A stand-in for the observatory's daemon, with a simulated clock and disks.
#ifndef DAEMON_H
#define DAEMON_H
#include "burst.h"

typedef struct {
  int64_t reported_at;
  burst_Candidate candidate;
} Arrival;

// The time from which the antennas keep more samples, and how many.
typedef struct {
  int64_t at;
  int64_t buffer_samples;
} Lengthening;

// What happens in the simulated night.
typedef struct {
  const burst_Source *sources;
  size_t source_count;
  // These have to be in order of time.
  const Arrival *arrivals;
  size_t arrival_count;
  // This is NULL if there's none.
  const Lengthening *lengthening;
  // How much longer than `copy_samples` each copy really takes.
  int64_t overrun;
} Scenario;

typedef struct {
  // Hears of each slice that's saved.
  void (*on_copy)(const burst_Order *order, int64_t ended_at);
  void (*on_report)(const burst_Report *report);
} Listener;

// Names the sources, and runs until every capture has its final report.
void run_daemon(const burst_Settings *settings, Scenario scenario, Listener listener);

#endif
