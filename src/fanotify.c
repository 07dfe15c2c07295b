// The system calls behind fanotify.stet. Every decision is made in Stet.
// cc:
#include "stet.h"
#include <errno.h>
#include <fcntl.h>
#include <stdlib.h>
#include <string.h>
#include <sys/fanotify.h>
#include <unistd.h>

struct OpenLog {
  int descriptor;
};

static void fanotify_free_OpenLog(OpenLog *self) {
  close(self->descriptor);
  free(self);
}

static StetOutcome fanotify_OpenLog_start(Bytes path, StetOutcome ok(OpenLog *result)) {
  char *name = stet_allocate(path.size + 1);
  memcpy(name, path.data, path.size);
  if (strlen(name) != path.size) return stet_fail("a path has a zero byte");

  // With FAN_REPORT_FID this needs no privileges, and an event doesn't open the file.
  unsigned flags = FAN_REPORT_FID | FAN_NONBLOCK | FAN_CLOEXEC;

  // FAN_REPORT_DFID_NAME, from Linux 5.9, keeps opens through different names from being merged.
  int descriptor = fanotify_init(flags | 0xc00, O_RDONLY);
  if (descriptor < 0) descriptor = fanotify_init(flags, O_RDONLY);
  if (descriptor < 0) return stet_fail("fanotify_init: %s", strerror(errno));

  OpenLog *log = malloc(sizeof *log);
  if (!log || fanotify_mark(descriptor, FAN_MARK_ADD, FAN_OPEN, AT_FDCWD, name) < 0) {
    StetOutcome failure = stet_fail("fanotify_mark: %s", strerror(errno));
    close(descriptor);
    free(log);
    return failure;
  }

  log->descriptor = descriptor;
  return ok(log);
}

static StetOutcome fanotify_OpenLog_take_openers(OpenLog *self, StetOutcome ok(IntList result)) {
  IntList openers = {0};
  char buffer[4096];
  for (;;) {
    ssize_t size = read(self->descriptor, buffer, sizeof buffer);
    if (size < 0 && errno == EAGAIN) return ok(openers);
    if (size < 0) return stet_fail("reading fanotify: %s", strerror(errno));

    for (ssize_t at = 0; at < size;) {
      struct fanotify_event_metadata event;
      memcpy(&event, buffer + at, sizeof event);
      stet_push(&openers, event.pid);
      at += event.event_len;
    }
  }
}
