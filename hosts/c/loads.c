// Times loads that could stall the daemon, each against a twin that's like it but easy. With the
// argument `full`, the loads on the large array last as long as the observatory's did.
#include <string.h>
#include "large.h"
#include "timed_daemon.h"

// What the daemon is given for one run.
typedef struct {
  burst_Settings settings;
  Arrival *arrivals;
  size_t count;
  int64_t reports_from;
  // Whether every candidate is from a source at 0 percent.
  bool is_held_back;
  // A long capture's report may take as long as it does.
  bool has_long_capture;
} Night;

typedef struct {
  double seconds[CALL_KINDS], slowest[CALL_KINDS];
  long copies, reports;
} Cost;

static Cost spent;

static void count_copy(const burst_Order *order, int64_t ended_at) { (void)order, (void)ended_at, spent.copies++; }
static void count_report(const burst_Report *report) { (void)report, spent.reports++; }

void count_call(CallKind kind, double seconds) {
  spent.seconds[kind] += seconds;
  if (seconds > spent.slowest[kind]) spent.slowest[kind] = seconds;
}

static Night new_night(burst_Settings settings, size_t room) {
  Night night = {.settings = settings, .arrivals = calloc(room, sizeof(Arrival))};
  EXPECT(night.arrivals);
  return night;
}

static Cost cost_of(const Night *night) {
  spent = (Cost){0};
  reports_from = night->reports_from;
  int64_t beams[] = {0, 1, 2, 3};
  burst_Source source = {.highest_milli_dm = 3000000, .beams = {beams, 4, 0}, .percent = 0};
  Scenario scenario = {
    .sources = &source, .source_count = night->is_held_back, .arrivals = night->arrivals, .arrival_count = night->count,
  };
  run_daemon(&night->settings, scenario, (Listener){count_copy, count_report});
  return spent;
}

static void print_cost(const char *name, Cost cost) {
  static const char *kinds[] = {"candidates", "disks", "reports"};
  printf("  %s: %ld copies, %ld reports", name, cost.copies, cost.reports);
  for (int kind = 0; kind < CALL_KINDS; kind++) {
    printf("; %s %.2f s (slowest %.1f ms)", kinds[kind], cost.seconds[kind], cost.slowest[kind] * 1e3);
  }
  printf("\n");
  fflush(stdout);
}

static int failures;

// No kind of call may take over three times as long for a load as for its twin. A busy machine can
// stretch any one run, so the load gets three tries. This frees both nights.
static void compare(const char *name, Night load, Night twin) {
  printf("%s\n", name);
  bool is_quick = false;
  for (int tries = 0; tries < 3 && !is_quick; tries++) {
    Cost hard = cost_of(&load), easy = cost_of(&twin);
    print_cost("load", hard);
    print_cost("twin", easy);
    is_quick = true;
    for (int kind = 0; kind < CALL_KINDS; kind++) {
      if (kind == REPORT_CALL && load.has_long_capture) continue;
      is_quick &= hard.seconds[kind] <= 3 * easy.seconds[kind];
    }
  }

  if (!is_quick) printf("  TOO SLOW\n");
  failures += !is_quick;
  free(load.arrivals);
  free(twin.arrivals);
}

static uint64_t seed;

// Returns a number from `least` to `most`, which is included.
static int64_t draw(int64_t least, int64_t most) {
  seed = seed * 6364136223846793005u + 1442695040888963407u;
  return least + (int64_t)((seed >> 33) % (uint64_t)(most - least + 1));
}

static Night stormy_night(int seconds, bool are_reports_left) {
  Night night = new_night(large_array(), seconds * STORM_RATE);
  night.count = storm(seconds, night.arrivals);
  if (are_reports_left) night.reports_from = night.arrivals[night.count - 1].reported_at + 34 * SECOND;
  return night;
}

// A pulsar with 30 pulses a second, and one candidate to each.
static Night pulsar_night(int seconds, bool is_held_back) {
  Night night = new_night(large_array(), 30 * seconds);
  night.settings.screening.min_strength = 0;
  night.is_held_back = is_held_back;
  seed = 1;
  for (int64_t pulse = 0; pulse < 30 * seconds; pulse++) {
    int64_t sample = SECOND + pulse * SECOND / 30;
    night.arrivals[night.count++] = (Arrival){sample + SECOND, {
      .sample = sample, .width = 2000, .milli_dm = 26800, .milli_snr = draw(80000, 100000),
    }};
  }
  return night;
}

// A pulsar with 30 pulses a second, and 30 trial widths and DMs to each. If they differ, they're
// brightest at the middle DM.
static Night crowded_night(int seconds, bool do_trials_differ) {
  Night night = new_night(large_array(), 900 * seconds);
  seed = 1;
  for (int64_t pulse = 0; pulse < 30 * seconds; pulse++) {
    int64_t start = SECOND + pulse * SECOND / 30, peak = draw(20000, 90000);
    for (int trial = 0; trial < 30; trial++) {
      int64_t offset = draw(-4000, 4000), noise = draw(0, 500);
      burst_Candidate candidate = {.sample = start + trial * 400 / 30, .milli_dm = 56700 + offset};
      candidate.width = draw(100, 4000);
      candidate.beam = draw(0, 3);
      candidate.milli_snr = do_trials_differ ? peak - peak * llabs(offset) / 8000 + noise : peak;
      night.arrivals[night.count++] = (Arrival){candidate.sample + SECOND, candidate};
    }
  }
  return night;
}

// Interference 100 times a second. If it rises, each candidate is its one capture's new brightest.
static Night interference_night(int seconds, bool does_rise) {
  int64_t count = 100 * seconds;
  Night night = new_night(large_array(), count);
  night.has_long_capture = does_rise;
  for (int64_t i = 0; i < count; i++) {
    int64_t sample = SECOND + i * 3906, milli_snr = 80000 + 10 * (does_rise ? i : count - 1 - i);
    night.arrivals[night.count++] = (Arrival){sample + SECOND, {
      .sample = sample, .width = 400, .milli_dm = 1000, .milli_snr = milli_snr,
    }};
  }
  return night;
}

// The large array with an eighth of its bands, its disks and the recent candidates that it keeps.
static burst_Settings scaled_array(void) {
  static burst_Band bands[BANDS / 8];
  burst_Settings settings = large_array();
  for (int i = 0; i < BANDS / 8; i++) bands[i] = settings.receiver.bands.data[8 * i];
  settings.receiver.bands.data = bands;
  settings.receiver.bands.size = BANDS / 8;
  settings.antennas_per_disk.size = DISKS / 8;
  settings.limits.max_age /= 8;
  settings.screening.min_strength = 0;
  return settings;
}

// Something about a night that shouldn't change what its calls cost.
typedef enum { PLAIN, LATE_REPORTS, HELD_BACK, EQUAL_EVENTS, UNEQUAL_TRIALS, RISING_TRIALS, TWISTS } Twist;
static const char *twist_names[TWISTS] = {
  "plain", "late reports", "a source at 0 percent", "equal events", "unequal trials", "rising trials",
};

// Events at a steady rate. The number decides that rate, their DM and their candidates, whatever
// the twist. Plain events differ in brightness, and each one's candidates are all alike in that.
static Night drawn_night(int number, Twist twist) {
  seed = number * 0x9e3779b97f4a7c15u;
  int64_t per_second = draw(5, 40), per_event = draw(1, 20), milli_dm = 25000 << draw(0, 4);
  int64_t events = 60 * per_second;
  Night night = new_night(scaled_array(), events * per_event);
  for (int64_t event = 0; event < events; event++) {
    int64_t start = SECOND + event * SECOND / per_second, peak = draw(20000, 90000);
    for (int64_t i = 0; i < per_event; i++) {
      burst_Candidate candidate = {.milli_snr = twist == EQUAL_EVENTS ? 50000 : peak};
      candidate.sample = start + draw(0, 400);
      candidate.width = draw(100, 4000);
      candidate.milli_dm = milli_dm + draw(-4000, 4000);
      int64_t dimming = draw(0, peak / 2);
      if (twist == UNEQUAL_TRIALS || twist == HELD_BACK) candidate.milli_snr -= dimming;
      if (twist == RISING_TRIALS) candidate.milli_snr += 100 * i;
      night.arrivals[night.count++] = (Arrival){start + SECOND + i, candidate};
    }
  }

  if (twist == LATE_REPORTS) night.reports_from = draw(70, 100) * SECOND;
  night.is_held_back = twist == HELD_BACK;
  return night;
}

// 80 seconds of interference, which gets brighter for a spell and then begins again. The number
// decides its rate, its DM, whether it's held back, and whether other beams see it, so that its
// verdict keeps changing.
static Night drawn_interference(int number, int spell_seconds) {
  seed = number * 0x9e3779b97f4a7c15u;
  int64_t period = draw(4000, 20000), milli_dm = 10000 << draw(0, 4), beams = 1 + number % 3;
  int64_t count = 80 * SECOND / period, per_spell = count * spell_seconds / 80;
  Night night = new_night(scaled_array(), count * beams);
  night.settings.grouping.max_sample_gap = period;
  night.settings.screening.max_beams = 1;
  night.has_long_capture = true;
  night.is_held_back = number % 2 == 0;
  for (int64_t i = 0; i < count; i++) {
    int64_t start = SECOND + i * period, peak = 80000 + 10 * (i % per_spell);
    for (int64_t beam = 0; beam < beams; beam++) {
      night.arrivals[night.count++] = (Arrival){start + SECOND + beam, {
        .sample = start - beam, .width = 400, .milli_dm = milli_dm, .milli_snr = peak - beam, .beam = beam,
      }};
    }
  }
  return night;
}

static void compare_drawn_nights(int nights) {
  for (int number = 1; number <= nights; number++) {
    char name[80];
    for (Twist twist = PLAIN + 1; twist < TWISTS; twist++) {
      snprintf(name, sizeof name, "Drawn night %d, with %s", number, twist_names[twist]);
      compare(name, drawn_night(number, twist), drawn_night(number, PLAIN));
    }

    // Each of the twin's spells is long enough to fill the memory.
    snprintf(name, sizeof name, "Drawn interference %d, in one long spell", number);
    compare(name, drawn_interference(number, 80), drawn_interference(number, 10));
  }
}

int main(int argc, char **argv) {
  bool is_full = argc > 1 && strcmp(argv[1], "full") == 0;

  int seconds = is_full ? 120 : 40;
  compare("The storm, with its reports left for later", stormy_night(seconds, true), stormy_night(seconds, false));

  seconds = is_full ? 60 : 15;
  compare("A pulsar whose captures all tie", pulsar_night(seconds, true), pulsar_night(seconds, false));
  compare("A pulsar whose trials differ in brightness", crowded_night(seconds, true), crowded_night(seconds, false));

  seconds = is_full ? 30 : 10;
  compare("Interference that gets brighter", interference_night(seconds, true), interference_night(seconds, false));

  compare_drawn_nights(is_full ? 10 : 2);
  return failures > 0;
}
