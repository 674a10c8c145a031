// What timed_daemon.c adds to the daemon, for the loads.
#ifndef TIMED_DAEMON_H
#define TIMED_DAEMON_H
#include "daemon.h"

// What a call to the director is about.
typedef enum { CANDIDATE_CALL, DISK_CALL, REPORT_CALL, CALL_KINDS } CallKind;

// The program defines this, and hears how long each call took.
void count_call(CallKind kind, double seconds);

// No final report is asked for before this time.
extern int64_t reports_from;

#endif
