// Radar, a faint burst, a bright one and a held-back pulsar compete for two slow disks.
#include <inttypes.h>
#include <stdio.h>
#include "daemon.h"

#define COUNT(array) (sizeof(array) / sizeof *(array))

static const char *const verdicts[] = {
  [burst_Verdict_sky] = "from the sky",
  [burst_Verdict_local_low_dm] = "local, by its low dispersion",
  [burst_Verdict_local_many_beams] = "local, by its many beams",
};

static const char *const fates[] = {
  [burst_Fate_saved] = "saved",
  [burst_Fate_pending] = "pending",
  [burst_Fate_lost_overwritten] = "overwritten",
  [burst_Fate_lost_copied_late] = "late",
  [burst_Fate_lost_copy_failed] = "failed",
};

static int copies;

static void count_copy(const burst_Order *order, int64_t ended_at) {
  (void)order, (void)ended_at;
  copies++;
}

static void print_report(const burst_Report *report) {
  printf("Capture %" PRId64 ": DM %.1f, S/N %.1f, candidates %" PRId64 ", %s", report->capture,
         report->lead.milli_dm / 1000.0, report->lead.milli_snr / 1000.0, report->candidate_count,
         verdicts[report->verdict]);
  if (report->source) printf(", source %" PRId64 ", strength %.1f", report->source, report->strength / 1000.0);
  puts(report->is_capped ? ", capped" : report->is_dismissed ? ", dismissed" : "");
  for (size_t i = 0; i < report->ranges.size; i++) {
    burst_Range range = report->ranges.data[i];
    printf("  band %" PRId64 "  %5" PRId64 "..%-5" PRId64, range.band, range.first_sample, range.end_sample);
    for (size_t antenna = 0; antenna < range.fates.size; antenna++) {
      printf("  %zu:%s", antenna, fates[range.fates.data[antenna]]);
    }
    putchar('\n');
  }
}

int main(void) {
  burst_Band bands[] = {
    {.low_hertz = 600000000, .high_hertz = 800000000},
    {.low_hertz = 400000000, .high_hertz = 600000000},
  };
  int64_t antennas_per_disk[] = {2, 1};
  burst_Settings settings = {
    // A sample is a millisecond here, to keep the numbers readable.
    .receiver = {.bands = {bands, COUNT(bands), 0}, .sample_picoseconds = 1000000000},
    .timing = {.buffer_samples = 4000, .slice_samples = 250, .copy_samples = 150},
    .antennas_per_disk = {antennas_per_disk, COUNT(antennas_per_disk), 0},
    .padding = 20,
    .grouping = {.max_sample_gap = 50, .max_milli_dm_gap = 10000},
    .screening = {.min_milli_dm = 20000, .max_beams = 3, .local_percent = 10, .min_strength = 7000},
    .limits = {.max_milli_dm = 2000000, .max_width = 200, .max_age = 60000, .max_time_step = 1000},
  };

  // The pulsar is brighter than either burst, but it counts for a tenth, and only one pulse gets a place.
  int64_t pulsar_beams[] = {3, 4};
  burst_Source sources[] = {{
    .lowest_milli_dm = 25000,
    .highest_milli_dm = 29000,
    .beams = {pulsar_beams, COUNT(pulsar_beams), 0},
    .percent = 10,
    .milli_snr_ceiling = 200000,
    .cap = 1,
  }};

  Arrival arrivals[] = {
    {8300, {.sample = 8100, .width = 5, .milli_dm = 400, .milli_snr = 55000, .beam = 1}},
    {11200, {.sample = 9100, .width = 3, .milli_dm = 90000, .milli_snr = 9000, .beam = 2}},
    {11500, {.sample = 10100, .width = 2, .milli_dm = 121000, .milli_snr = 12000, .beam = 6}},
    {11520, {.sample = 10104, .width = 2, .milli_dm = 120000, .milli_snr = 31000, .beam = 7}},
    {11600, {.sample = 10900, .width = 4, .milli_dm = 26800, .milli_snr = 80000, .beam = 3}},
    {12314, {.sample = 11614, .width = 4, .milli_dm = 26800, .milli_snr = 85000, .beam = 3}},
  };

  Scenario scenario = {
    .sources = sources, .source_count = COUNT(sources), .arrivals = arrivals, .arrival_count = COUNT(arrivals),
  };
  run_daemon(&settings, scenario, (Listener){.on_copy = count_copy, .on_report = print_report});
  printf("%d slices were copied.\n", copies);
}
