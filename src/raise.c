// The system calls behind raise.stet. Every decision is made in Stet.
// cc: -D_GNU_SOURCE
#include "stet.h"
#include <signal.h>
#include <sys/resource.h>

// A library mustn't unblock Stet's signals, since one would then end the program. Here that's the
// aim, and the mask is put back if it doesn't.
static void raise_end_by(int64_t number) {
  setrlimit(RLIMIT_CORE, &(struct rlimit){0, 0});
  signal(number, SIG_DFL);

  sigset_t only, before;
  sigemptyset(&only);
  sigaddset(&only, number);
  pthread_sigmask(SIG_UNBLOCK, &only, &before);
  raise(number);
  pthread_sigmask(SIG_SETMASK, &before, NULL);
}
