// The system calls behind inotify.stet. Every decision is made in Stet.
// cc:
#include "stet.h"
#include <errno.h>
#include <stdlib.h>
#include <string.h>
#include <sys/inotify.h>
#include <unistd.h>

struct Queue {
  int descriptor;
};

static void inotify_free_Queue(Queue *self) {
  close(self->descriptor);
  free(self);
}

static StetOutcome inotify_Queue_open(StetOutcome ok(Queue *result)) {
  int descriptor = inotify_init1(IN_NONBLOCK | IN_CLOEXEC);
  if (descriptor < 0) return stet_fail("inotify_init1: %s", strerror(errno));

  Queue *queue = malloc(sizeof *queue);
  if (!queue) {
    close(descriptor);
    return stet_fail("out of memory");
  }

  queue->descriptor = descriptor;
  return ok(queue);
}

static StetOutcome inotify_Queue_watch(Queue *self, Bytes path, uint32_t mask,
                                       StetOutcome ok(int64_t result)) {
  char *name = stet_allocate(path.size + 1);
  memcpy(name, path.data, path.size);
  if (strlen(name) != path.size) return stet_fail("a path has a zero byte");

  int watch = inotify_add_watch(self->descriptor, name, mask);
  if (watch < 0) return stet_fail("inotify_add_watch: %s", strerror(errno));
  return ok(watch);
}

static StetOutcome inotify_Queue_take_events(Queue *self, StetOutcome ok(EventList result)) {
  EventList events = {0};
  char buffer[4096];
  for (;;) {
    ssize_t size = read(self->descriptor, buffer, sizeof buffer);
    if (size < 0 && errno == EAGAIN) return ok(events);
    if (size < 0) return stet_fail("reading inotify: %s", strerror(errno));

    for (ssize_t at = 0; at < size;) {
      struct inotify_event event;
      memcpy(&event, buffer + at, sizeof event);
      const char *name = buffer + at + sizeof event;
      Bytes copy = stet_bytes(name, strnlen(name, event.len));
      stet_push(&events, (Event){.watch = event.wd, .mask = event.mask, .name = copy});
      at += sizeof event + event.len;
    }
  }
}
