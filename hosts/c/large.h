// The large array and its storm, which the tests and the loads share.
#ifndef LARGE_H
#define LARGE_H
#include <stdio.h>
#include <stdlib.h>
#include "daemon.h"

#define EXPECT(condition) do { \
  if (!(condition)) { \
    fprintf(stderr, "%s:%d: failed: %s\n", __FILE__, __LINE__, #condition); \
    exit(1); \
  } \
} while (0)

// 256 antennas from 400 to 800 MHz, with 8 seconds of memory in slices of 10 ms.
enum { DISKS = 32, ANTENNAS = 8 * DISKS, BANDS = 1024, BAND_HERTZ = 400000000 / BANDS };

// A band takes one complex sample a second for each hertz of its width.
enum { SECOND = BAND_HERTZ, SLICE = 4096, BUFFER = 8 * SECOND };

static burst_Settings large_array(void) {
  static burst_Band bands[BANDS];
  static int64_t antennas_per_disk[DISKS];
  for (int i = 0; i < BANDS; i++) {
    bands[i] = (burst_Band){.low_hertz = 400000000 + i * BAND_HERTZ, .high_hertz = 400000000 + (i + 1) * BAND_HERTZ};
  }
  for (int i = 0; i < DISKS; i++) antennas_per_disk[i] = ANTENNAS / DISKS;

  return (burst_Settings){
    .receiver = {.bands = {bands, BANDS, 0}, .sample_picoseconds = 1000000000000 / SECOND},
    .timing = {.buffer_samples = BUFFER, .slice_samples = SLICE, .copy_samples = 100},
    .antennas_per_disk = {antennas_per_disk, DISKS, 0},
    .padding = 2000,
    .grouping = {.max_sample_gap = 4000, .max_milli_dm_gap = 10000},
    .screening = {.min_milli_dm = 20000, .max_beams = 20, .local_percent = 10, .min_strength = 7000},
    .limits = {.max_milli_dm = 3000000, .max_width = 40000, .max_age = 20 * SECOND},
  };
}

// The storm's candidates in a second.
enum { STORM_RATE = 300 };

// An event every 100 ms. Most are interference in 30 beams, and every tenth is a burst, which is
// more than the disks can save. Returns the number of arrivals.
static size_t storm(int seconds, Arrival *arrivals) {
  size_t count = 0;
  for (int event = 0; event < 10 * seconds; event++) {
    bool is_burst = event % 10 == 5;
    int64_t peak = !is_burst ? 30000 : event == 105 ? 60000 : 20000 + 100 * event;
    for (int beam = 0; beam < 30; beam++) {
      int64_t sample = SECOND + event * (SECOND / 10) + beam * 37 % 400;
      arrivals[count++] = (Arrival){2 * SECOND + event * (SECOND / 10) + beam, {
        .sample = sample,
        .width = 400,
        .milli_dm = (is_burst ? 300000 + 1000 * event : 100000) + 100 * beam,
        .milli_snr = is_burst ? peak / (30 - beam) : peak + beam,
        .beam = beam,
      }};
    }
  }
  return count;
}

#endif
