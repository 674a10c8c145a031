// Tests what only shows from C: bad input at the boundary, and an array of a real size.
#include <stdio.h>
#include <stdlib.h>
#include <string.h>
#include <time.h>
#include "large.h"

static void test_bad_settings_stop_only_the_call(void) {
  burst_Settings settings = large_array();
  settings.timing.copy_samples = BUFFER;
  burst_Director director;
  EXPECT(burst_TRY(NULL, burst_Director_new(&settings, &director)) != burst_RETURNED);
  EXPECT(strstr(burst_stopped(), "slice_samples + copy_samples <= buffer_samples"));
}

// C leaves a field at 0 if it's omitted.
static void test_a_forgotten_limit_is_a_bad_setting(void) {
  burst_Settings no_age = large_array(), no_beams = large_array();
  no_age.limits.max_age = no_beams.screening.max_beams = 0;
  burst_Director director;
  EXPECT(burst_TRY(NULL, burst_Director_new(&no_age, &director)) != burst_RETURNED);
  EXPECT(strstr(burst_stopped(), "PositiveLength"));
  EXPECT(burst_TRY(NULL, burst_Director_new(&no_beams, &director)) != burst_RETURNED);
  EXPECT(strstr(burst_stopped(), "BeamCount"));
}

static bool starts_with_dms(int64_t min_milli_dm, int64_t max_milli_dm) {
  burst_Settings settings = large_array();
  settings.screening.min_milli_dm = min_milli_dm;
  settings.limits.max_milli_dm = max_milli_dm;
  burst_Director director;
  if (burst_TRY(NULL, burst_Director_new(&settings, &director)) != burst_RETURNED) {
    EXPECT(strstr(burst_stopped(), "max_milli_dm"));
    return false;
  }
  burst_drop_Director(&director);
  return true;
}

static void test_a_dm_limit_that_lets_no_burst_in_is_a_bad_setting(void) {
  EXPECT(!starts_with_dms(0, 0) && !starts_with_dms(10000, 9999));
  EXPECT(starts_with_dms(0, 1) && starts_with_dms(10000, 10000));
}

static void test_limits_of_one_let_a_burst_in(void) {
  burst_Settings settings = large_array();
  settings.limits.max_age = settings.screening.max_beams = 1;
  burst_Director director;
  burst_Director_new(&settings, &director);

  burst_Candidate burst = {.sample = 11999, .width = 2, .milli_dm = 100000, .milli_snr = 20000, .beam = 0};
  burst_IntOrRefusal id = burst_Director_add_candidate(&director, &burst, 12000);
  EXPECT(id.kind == burst_IntOrRefusal_ok);
  burst_ReportOrRefusal report = burst_Director_report(&director, id.ok);
  EXPECT(report.kind == burst_ReportOrRefusal_ok && report.ok.verdict == burst_Verdict_sky);
  burst_drop_Report(&report.ok);
  burst_drop_Director(&director);
}

// None of these calls is inside burst_TRY, so one that stopped would end the test.
static void test_wild_numbers_are_refused(void) {
  burst_Settings settings = large_array();
  burst_Director director;
  burst_Director_new(&settings, &director);

  int64_t wild[] = {INT64_MIN, -1, INT64_MAX};
  for (int i = 0; i < 3; i++) {
    burst_Candidate good = {.sample = 0, .width = 1, .milli_dm = 0, .milli_snr = 0, .beam = wild[i]};
    burst_Candidate bad[] = {good, good, good, good};
    bad[0].sample = bad[1].width = bad[2].milli_dm = bad[3].milli_snr = wild[i];
    for (int j = 0; j < 4; j++) {
      EXPECT(burst_Director_add_candidate(&director, &bad[j], 1).kind == burst_IntOrRefusal_failed);
    }

    burst_Order order = {.disk = wild[i]};
    EXPECT(burst_Director_add_candidate(&director, &good, wild[i]).kind == burst_IntOrRefusal_failed);
    EXPECT(burst_Director_next_order(&director, wild[i], 1).kind == burst_OrderOrNoneOrRefusal_failed);
    EXPECT(burst_Director_should_interrupt(&director, 0, wild[i]).kind == burst_BoolOrRefusal_failed);
    EXPECT(burst_Director_finish_copy(&director, &order, burst_Outcome_copied, 1).kind == burst_FateOrRefusal_failed);
    EXPECT(burst_Director_report(&director, wild[i]).kind == burst_ReportOrRefusal_failed);
    EXPECT(burst_Director_lengthen_memory(&director, wild[i], 1).failed == burst_Refusal_bad_length);
    EXPECT(burst_Director_lengthen_memory(&director, BUFFER, wild[i]).kind == burst_NothingOrRefusal_failed);
    EXPECT(burst_Director_add_candidate(&director, &good, 1).kind == burst_IntOrRefusal_ok);
  }
  burst_drop_Director(&director);
}

static void test_the_largest_candidate_at_the_end_of_time(void) {
  burst_Settings settings = large_array();
  burst_Director director;
  burst_Director_new(&settings, &director);

  int64_t now = INT64_C(1) << 60;
  burst_Candidate largest = {
    .sample = now - SECOND,
    .width = settings.limits.max_width,
    .milli_dm = settings.limits.max_milli_dm,
    .milli_snr = INT64_C(1) << 48,
    .beam = 0,
  };
  burst_IntOrRefusal id = burst_Director_add_candidate(&director, &largest, now);
  EXPECT(id.kind == burst_IntOrRefusal_ok);

  // It takes 58.3 seconds to reach the bottom of band 0.
  burst_ReportOrRefusal report = burst_Director_report(&director, id.ok);
  EXPECT(report.kind == burst_ReportOrRefusal_ok && report.ok.ranges.size == BANDS);
  EXPECT((report.ok.ranges.data[0].end_sample - largest.sample) / SECOND == 58);
  burst_drop_Report(&report.ok);

  int64_t longest = INT64_C(1) << 48;
  EXPECT(burst_Director_lengthen_memory(&director, longest, now).kind == burst_NothingOrRefusal_ok);
  burst_OrderOrNone order = burst_Director_next_order(&director, 0, now).ok;
  EXPECT(order.is_some && order.value.deadline == order.value.first_sample + longest);
  burst_drop_Director(&director);
}

static void test_wild_terms_are_refused(void) {
  burst_Settings settings = large_array();
  burst_Director director;
  burst_Director_new(&settings, &director);

  int64_t beams[] = {INT64_MIN, INT64_MAX};
  burst_Source widest = {
    .highest_milli_dm = INT64_MAX,
    .beams = {beams, 2, 0},
    .percent = 1000,
    .milli_snr_ceiling = INT64_MAX,
    .cap = INT64_MAX,
  };
  burst_Source bad[] = {widest, widest, widest, widest, widest, widest, widest, {.percent = 0}};
  bad[0].lowest_milli_dm = bad[1].highest_milli_dm = bad[2].percent = INT64_MIN;
  bad[3].milli_snr_ceiling = bad[4].cap = INT64_MIN;
  bad[5].percent = INT64_MAX;
  bad[6].beams.size = 0;
  for (int i = 0; i < 8; i++) {
    burst_IntOrRefusal id = burst_Director_add_source(&director, &bad[i]);
    EXPECT(id.kind == burst_IntOrRefusal_failed && id.failed == burst_Refusal_bad_source);
  }

  EXPECT(burst_Director_add_source(&director, &widest).ok == 1);
  EXPECT(burst_Director_change_source(&director, INT64_MIN, &widest).failed == burst_Refusal_unknown_source);
  EXPECT(burst_Director_remove_source(&director, INT64_MAX).failed == burst_Refusal_unknown_source);

  // The director has its own copy of the beams.
  beams[0] = 0;
  burst_Candidate pulse = {.width = 1, .milli_dm = 100000, .milli_snr = 1000, .beam = INT64_MIN};
  EXPECT(burst_Director_add_candidate(&director, &pulse, 1).ok == 1);
  burst_Report report = burst_Director_report(&director, 1).ok;
  EXPECT(report.source == 1 && report.strength == 10000);
  burst_drop_Report(&report);
  burst_drop_Director(&director);
}

// Each turn adds a source, gives it a capture, changes it, and removes the one from 100 turns ago.
static void turn_over_sources(burst_Director *director, int64_t first, int64_t last) {
  for (int64_t turn = first; turn <= last; turn++) {
    int64_t now = turn * SECOND, beams[10] = {turn};
    burst_Source source = {.highest_milli_dm = 1000, .beams = {beams, 10, 0}, .percent = 10};
    burst_Candidate pulse = {.sample = now - 1, .width = 1, .milli_snr = 90000, .beam = turn};
    EXPECT(burst_Director_add_source(director, &source).ok == turn);
    EXPECT(burst_Director_add_candidate(director, &pulse, now).ok == turn);
    source.percent = 100;
    EXPECT(burst_Director_change_source(director, turn, &source).kind == burst_NothingOrRefusal_ok);
    EXPECT((burst_Director_remove_source(director, turn - 100).kind == burst_NothingOrRefusal_ok) == (turn > 100));

    burst_ReportOrNone report = burst_Director_take_final_report(director, now).ok;
    if (report.is_some) burst_drop_Report(&report.value);
  }
}

static void test_sources_that_come_and_go_take_no_more_memory(void) {
  burst_Settings settings = large_array();
  settings.receiver.bands.size = settings.antennas_per_disk.size = 2;
  burst_Heap heap = {0};
  burst_Director director;
  EXPECT(burst_TRY(&heap, burst_Director_new(&settings, &director)) == burst_RETURNED);

  EXPECT(burst_TRY(&heap, turn_over_sources(&director, 1, 1000)) == burst_RETURNED);
  size_t early = heap.size;
  EXPECT(burst_TRY(&heap, turn_over_sources(&director, 1001, 200000)) == burst_RETURNED);
  printf("The director held %zu bytes after 1,000 sources, and %zu after 200,000.\n", early, heap.size);
  EXPECT(early > 0 && heap.size < 2 * early);
  EXPECT(burst_TRY(&heap, burst_drop_Director(&director)) == burst_RETURNED);
}

// A bit for each slice that has reached a disk.
enum { MAX_SLICES = 8192 };
static uint8_t archive[BANDS][MAX_SLICES][ANTENNAS / 8];
static long copies, reports, lost;
static burst_Candidate strongest;
static const Lengthening *tonights_lengthening;

// Returns how many samples the antennas hold. New room starts empty, and fills as they record.
static int64_t samples_held(int64_t now) {
  const Lengthening *longer = tonights_lengthening;
  if (!longer || now <= longer->at) return BUFFER;
  int64_t filled = BUFFER + now - longer->at;
  return filled < longer->buffer_samples ? filled : longer->buffer_samples;
}

static bool is_archived(int64_t antenna, int64_t band, int64_t slice) {
  EXPECT(slice < MAX_SLICES);
  return archive[band][slice][antenna / 8] >> antenna % 8 & 1;
}

static void check_copy(const burst_Order *order, int64_t ended_at) {
  int64_t slice = order->first_sample / SLICE;
  EXPECT(order->first_sample == slice * SLICE && order->end_sample == (slice + 1) * SLICE);
  EXPECT(order->antenna / 8 == order->disk);
  EXPECT(order->end_sample <= order->ordered_at && order->first_sample >= ended_at - samples_held(ended_at));
  EXPECT(!is_archived(order->antenna, order->band, slice));
  archive[order->band][slice][order->antenna / 8] |= 1 << order->antenna % 8;
  copies++;
}

static void check_report(const burst_Report *report) {
  reports++;
  if (report->lead.milli_snr > strongest.milli_snr) strongest = report->lead;
  for (size_t i = 0; i < report->ranges.size; i++) {
    burst_Range range = report->ranges.data[i];
    EXPECT(range.fates.size == ANTENNAS);
    for (int antenna = 0; antenna < ANTENNAS; antenna++) {
      bool is_saved = range.fates.data[antenna] == burst_Fate_saved;
      EXPECT(is_saved || range.fates.data[antenna] == burst_Fate_lost_overwritten);
      for (int64_t slice = range.first_sample / SLICE; slice < range.end_sample / SLICE; slice++) {
        EXPECT(is_archived(antenna, range.band, slice) == is_saved);
        lost += !is_saved && !report->is_dismissed;
      }
    }
  }
}

static const Listener checker = {.on_copy = check_copy, .on_report = check_report};

// Returns the sample at which a burst reaches a frequency, by the textbook formula.
static int64_t arrival_at(burst_Candidate burst, int64_t hertz) {
  double megahertz = hertz / 1e6, per_dm = 4148.808 * (1 / (megahertz * megahertz) - 1 / (800.0 * 800.0));
  return burst.sample + (int64_t)(burst.milli_dm / 1000.0 * per_dm * SECOND);
}

static void expect_whole(burst_Candidate burst, const burst_Band *bands) {
  for (int band = 0; band < BANDS; band++) {
    int64_t last = arrival_at(burst, bands[band].low_hertz) + burst.width;
    for (int64_t slice = arrival_at(burst, bands[band].high_hertz) / SLICE; slice <= last / SLICE; slice++) {
      for (int antenna = 0; antenna < ANTENNAS; antenna++) EXPECT(is_archived(antenna, band, slice));
    }
  }
}

static void start_a_night(const Lengthening *lengthening) {
  tonights_lengthening = lengthening;
  memset(archive, 0, sizeof archive);
  copies = reports = lost = 0;
  strongest = (burst_Candidate){0};
}

static void run_storm(const burst_Source *sources, size_t source_count, const Lengthening *lengthening) {
  static Arrival arrivals[20 * STORM_RATE];
  size_t count = storm(20, arrivals);
  burst_Settings settings = large_array();
  start_a_night(lengthening);
  clock_t start = clock();
  Scenario scenario = {
    .sources = sources, .source_count = source_count, .arrivals = arrivals, .arrival_count = count,
    .lengthening = lengthening,
  };
  run_daemon(&settings, scenario, checker);
  printf("%zu sources, %zu candidates, %ld reports and %ld copies took %.1f s.\n", source_count, count,
         reports, copies, (double)(clock() - start) / CLOCKS_PER_SEC);
  EXPECT(reports == 200 && lost > 0 && strongest.milli_snr == 60000);
  expect_whole(strongest, settings.receiver.bands.data);
}

static void test_a_storm_with_sources_and_with_a_longer_memory(void) {
  run_storm(NULL, 0, NULL);
  long copies_without = copies, lost_without = lost;

  // These are the slowest to rule out, since only their beams don't match.
  static int64_t beams[3000][10];
  static burst_Source sources[3000];
  for (int i = 0; i < 3000; i++) {
    for (int j = 0; j < 10; j++) beams[i][j] = 30 + i + j;
    sources[i] = (burst_Source){.highest_milli_dm = 3000000, .beams = {beams[i], 10, 0}, .percent = i % 1001};
  }
  run_storm(sources, 3000, NULL);
  EXPECT(copies == copies_without && lost == lost_without);

  // By this time, some slices are already lost.
  run_storm(NULL, 0, &(Lengthening){.at = 15 * SECOND + 1, .buffer_samples = 2 * BUFFER});
  EXPECT(copies > copies_without && lost < lost_without);
}

// The pulsar is brighter, and by itself is more than the disks can save.
static void test_a_burst_is_saved_whole_behind_a_held_back_pulsar(void) {
  burst_Candidate burst = {.sample = 3 * SECOND, .width = 400, .milli_dm = 300000, .milli_snr = 14000, .beam = 9};
  Arrival arrivals[61];
  size_t count = 0;
  for (int pulse = 0; pulse < 60; pulse++) {
    int64_t sample = SECOND + pulse * (SECOND / 5);
    if (pulse == 10) arrivals[count++] = (Arrival){sample + SECOND, burst};
    arrivals[count++] = (Arrival){sample + SECOND, {
      .sample = sample, .width = 2000, .milli_dm = 26800, .milli_snr = 80000, .beam = 3,
    }};
  }

  int64_t beam = 3;
  burst_Source pulsar = {.lowest_milli_dm = 25000, .highest_milli_dm = 29000, .beams = {&beam, 1, 0}, .percent = 10};
  burst_Settings settings = large_array();
  start_a_night(NULL);
  Scenario scenario = {.sources = &pulsar, .source_count = 1, .arrivals = arrivals, .arrival_count = count};
  run_daemon(&settings, scenario, checker);
  EXPECT(reports == 61 && lost > 0);
  expect_whole(burst, settings.receiver.bands.data);
}

static void ignore_report(const burst_Report *report) { (void)report; }

// The burst has two slices, and comes just before the first is overwritten. A copy takes one sample
// less than a slice, so the second is only saved if the first is stopped right after its deadline.
static void test_a_slow_copy_is_stopped_just_after_its_deadline(void) {
  int64_t antennas = 1, start = 10 * SLICE;
  burst_Settings settings = large_array();
  settings.receiver.bands.size = 1;
  settings.antennas_per_disk = (burst_IntList){&antennas, 1, 0};
  settings.padding = 0;
  Arrival arrival = {start + BUFFER - 120, {.sample = start + 3000, .width = 2000, .milli_dm = 20000, .milli_snr = 9000}};
  Scenario scenario = {.arrivals = &arrival, .arrival_count = 1, .overrun = SLICE - 1 - settings.timing.copy_samples};
  start_a_night(NULL);
  run_daemon(&settings, scenario, (Listener){.on_copy = check_copy, .on_report = ignore_report});
  EXPECT(copies == 1 && is_archived(0, 0, 11));
}

int main(void) {
  test_bad_settings_stop_only_the_call();
  test_a_forgotten_limit_is_a_bad_setting();
  test_a_dm_limit_that_lets_no_burst_in_is_a_bad_setting();
  test_limits_of_one_let_a_burst_in();
  test_wild_numbers_are_refused();
  test_the_largest_candidate_at_the_end_of_time();
  test_wild_terms_are_refused();
  test_sources_that_come_and_go_take_no_more_memory();
  test_a_storm_with_sources_and_with_a_longer_memory();
  test_a_burst_is_saved_whole_behind_a_held_back_pulsar();
  test_a_slow_copy_is_stopped_just_after_its_deadline();
}
