// The system calls behind statx.stet. Every decision is made in Stet.
// cc: -D_GNU_SOURCE
#include "stet.h"
#include <errno.h>
#include <fcntl.h>
#include <limits.h>
#include <string.h>
#include <sys/stat.h>
#include <sys/sysmacros.h>
#include <time.h>
#include <unistd.h>

// Returns 0 or an errno. A path that's too long for one call is followed a piece at a time.
static int look_up(int folder, char *path, struct statx *found) {
  if (strlen(path) < PATH_MAX) {
    return statx(folder, path, AT_SYMLINK_NOFOLLOW, STATX_BTIME, found) < 0 ? errno : 0;
  }

  char *slash = memrchr(path, '/', PATH_MAX);
  if (!slash) return ENAMETOOLONG;
  *slash = 0;
  int below = openat(folder, path, O_PATH | O_DIRECTORY | O_CLOEXEC);
  if (below < 0) return errno;

  int error = look_up(below, slash + 1, found);
  close(below);
  return error;
}

static StetOutcome statx_created(Bytes path, StetOutcome ok(SystemFileTimeOrNone result)) {
  char *name = stet_allocate(path.size + 1);
  memcpy(name, path.data, path.size);
  if (strlen(name) != path.size) return stet_fail("a path has a zero byte");

  // Old kernels lack statx, and some containers forbid it.
  struct statx found = {0};
  int error = look_up(AT_FDCWD, name, &found);
  if (error && error != ENOSYS && error != EPERM) return stet_fail("statx: %s", strerror(error));

  return ok((SystemFileTimeOrNone){
      .is_some = found.stx_mask & STATX_BTIME,
      .value = {found.stx_btime.tv_sec, found.stx_btime.tv_nsec},
  });
}

static StetOutcome statx_identify(Bytes path, StetOutcome ok(FileIdOrNone result)) {
  char *name = stet_allocate(path.size + 1);
  memcpy(name, path.data, path.size);
  if (strlen(name) != path.size) return stet_fail("a path has a zero byte");

  struct statx found;
  if (statx(AT_FDCWD, name, AT_STATX_DONT_SYNC, STATX_INO, &found) < 0) {
    return errno == ENOENT ? ok((FileIdOrNone){0}) : stet_fail("statx: %s", strerror(errno));
  }

  return ok((FileIdOrNone){
      .is_some = true,
      .value = {makedev(found.stx_dev_major, found.stx_dev_minor), found.stx_ino},
  });
}

static SystemFileTime statx_file_clock(void) {
  struct timespec now;
  clock_gettime(CLOCK_REALTIME_COARSE, &now);
  return (SystemFileTime){now.tv_sec, now.tv_nsec};
}
