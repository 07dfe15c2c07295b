// Two processes open, read and close a file in lockstep, which makes inotify merge their events.
// Prints the total that they read, which for a regular file is twice its size.
#define _GNU_SOURCE
#include <fcntl.h>
#include <sched.h>
#include <stdatomic.h>
#include <stdio.h>
#include <sys/mman.h>
#include <sys/wait.h>
#include <unistd.h>

struct shared {
  atomic_int arrivals;
  atomic_long total;
};

static void meet(struct shared *shared) {
  static int round;
  round++;
  shared->arrivals++;
  for (long spins = 0; shared->arrivals < 2 * round; spins++) {
    if (spins > 1000000) sched_yield();
  }
}

// Moves to the allowed CPU that has this index, if there is one.
static void move_to_cpu(int index) {
  cpu_set_t allowed, chosen;
  sched_getaffinity(0, sizeof allowed, &allowed);
  CPU_ZERO(&chosen);
  for (int cpu = 0; cpu < CPU_SETSIZE; cpu++) {
    if (CPU_ISSET(cpu, &allowed) && index-- == 0) CPU_SET(cpu, &chosen);
  }
  sched_setaffinity(0, sizeof chosen, &chosen);
}

int main(int count, char **arguments) {
  struct shared *shared =
      mmap(0, sizeof *shared, PROT_READ | PROT_WRITE, MAP_SHARED | MAP_ANONYMOUS, -1, 0);
  if (count != 2 || shared == MAP_FAILED) return 2;
  pid_t child = fork();
  if (child < 0) return 2;

  // The rehearsal warms both processes' caches, so that they take equally long.
  move_to_cpu(child == 0);
  for (int rehearsal = 0; rehearsal < 20; rehearsal++) {
    meet(shared);
    close(open("/dev/null", O_RDONLY));
    access(arguments[1], R_OK);
  }

  meet(shared);
  int file = open(arguments[1], O_RDONLY);
  char buffer[4096];
  for (ssize_t size; (size = read(file, buffer, sizeof buffer)) > 0;) shared->total += size;
  meet(shared);
  meet(shared);
  close(file);

  if (child == 0) return 0;
  wait(0);
  printf("%ld\n", shared->total);
}
