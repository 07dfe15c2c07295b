// Usage: writer CALL SINK EVENT THREADS SEED
// Makes one long write, to a reader that's slow and causes EVENT several times meanwhile. Prints
// "whole", "short" or "failed", or else "wrong" if what arrived isn't just what the call reported.
#define _GNU_SOURCE
#include <fcntl.h>
#include <poll.h>
#include <pthread.h>
#include <pty.h>
#include <signal.h>
#include <stdio.h>
#include <stdlib.h>
#include <string.h>
#include <sys/mman.h>
#include <sys/socket.h>
#include <sys/syscall.h>
#include <sys/uio.h>
#include <sys/wait.h>
#include <unistd.h>

#define IS(word, text) (!strcmp(word, text))
enum { SIZE = 1000000, PIECES = 40, ROUNDS = 6 };

static char *call, *sink, *event, *threads;
static char data[SIZE];  // This is static so that a 32-bit call can point at it.
static struct iovec pieces[PIECES];
static int ends[2], go[2], trigger[2];
static long prefilled, written;
static volatile struct { pid_t writer; int has_returned; long received; } *shared;

// A compiler may count on a call leaving its arguments' registers as they were.
static long call4(long number, long a, long b, long c, long d) {
#ifdef __x86_64__
  register long r10 __asm__("r10") = d, r8 __asm__("r8") = 0, r9 __asm__("r9") = 0;
  long rdi = a, rsi = b, rdx = c;
  __asm__ volatile("syscall"
                   : "+a"(number), "+D"(rdi), "+S"(rsi), "+d"(rdx), "+r"(r10), "+r"(r8), "+r"(r9)
                   :
                   : "rcx", "r11", "memory");
  if (rdi != a || rsi != b || rdx != c || r10 != d || r8 || r9) abort();
  return number;
#else
  return syscall(number, a, b, c, d, 0L, 0L);
#endif
}

static long write_once(int fd) {
  struct mmsghdr batch = {.msg_hdr = {.msg_iov = pieces, .msg_iovlen = PIECES}};
  int file = memfd_create("data", 0), source[2];
  if (pipe(source) || fcntl(source[1], F_SETPIPE_SZ, SIZE) < 0) abort();
  if (write(file, data, SIZE) != SIZE || write(source[1], data, SIZE) != SIZE) abort();

  shared->writer = gettid();
  close(go[1]);
  if (IS(call, "write")) return call4(SYS_write, fd, (long)data, SIZE, 7);
  if (IS(call, "writev")) return call4(SYS_writev, fd, (long)pieces, PIECES, 7);
  if (IS(call, "send")) return call4(SYS_sendto, fd, (long)data, SIZE, MSG_NOSIGNAL);
  if (IS(call, "pwritev2")) return pwritev2(fd, pieces, PIECES, -1, RWF_DSYNC);
  if (IS(call, "sendmsg")) return sendmsg(fd, &batch.msg_hdr, 0);
  if (IS(call, "sendmmsg")) return sendmmsg(fd, &batch, 1, 0) == 1 ? (long)batch.msg_len : -1;
  if (IS(call, "sendfile")) return call4(SYS_sendfile, fd, file, (long)&(long){0}, SIZE);
  if (IS(call, "splice")) return splice(source[0], NULL, fd, NULL, SIZE, 0);
#ifdef __x86_64__
  if (IS(call, "write32")) {
    long number = 4;
    __asm__ volatile("int $0x80"
                     : "+a"(number)
                     : "b"(fd), "c"(data), "d"(SIZE)
                     : "r8", "r9", "r10", "r11", "memory");
    return (int)number;
  }
#endif
  abort();
}

static void cause_event(pid_t process) {
  if (IS(event, "child") || IS(event, "handled_child")) (void)!write(trigger[1], "x", 1);
  if (IS(event, "resize")) kill(process, SIGWINCH);
  if (IS(event, "ignored")) kill(process, SIGUSR1);
  if (IS(event, "ignored_pipe")) kill(process, SIGPIPE);
  if (IS(event, "continue")) kill(process, SIGCONT);
  if (IS(event, "to_thread") || IS(event, "both")) tgkill(process, shared->writer, SIGURG);
  if (IS(event, "both")) usleep(rand() % 2 * 2000);
  if (IS(event, "handled") || IS(event, "both")) tgkill(process, shared->writer, SIGALRM);
  if (IS(event, "quit")) _exit(0);
  if (IS(event, "hang_up")) close(ends[0]);
  while (IS(event, "hang_up") && !shared->has_returned) usleep(1000);
}

static void read_slowly(pid_t process) {
  static char got[2 * SIZE];
  long size = 0, count = read(go[0], got, 1);
  poll(&(struct pollfd){ends[0], POLLIN}, 1, -1);
  for (int round = 0; round < ROUNDS; round++) {
    usleep(30000);
    cause_event(process);
    usleep(3000);
    if ((count = read(ends[0], got + size, 1 + rand() % 60000)) > 0) size += count;
  }

  while (strstr(event, "handled") && !shared->has_returned) usleep(1000);
  while ((count = read(ends[0], got + size, sizeof got - size)) > 0) size += count;
  size -= prefilled;
  shared->received = memcmp(got + prefilled, data, size) ? -1 : size;
  _exit(0);
}

static void open_sink(void) {
  struct termios raw = {0};
  cfmakeraw(&raw);
  int failed = IS(sink, "pipe")       ? pipe(ends)
               : IS(sink, "terminal") ? openpty(ends, ends + 1, NULL, &raw, NULL)
                                      : socketpair(AF_UNIX, SOCK_STREAM, 0, ends);
  if (failed) abort();
  if (!IS(sink, "timed")) return;

  // With a time limit, a write that's interrupted before its first byte fails.
  setsockopt(ends[1], SOL_SOCKET, SO_SNDTIMEO, &(struct timeval){60}, sizeof(struct timeval));
  for (long count; (count = send(ends[1], data, 4096, MSG_DONTWAIT)) > 0;) prefilled += count;
}

static void *run_writer(void *unused) {
  written = write_once(ends[1]);
  shared->has_returned = 1;
  close(ends[1]);
  while (wait(NULL) > 0) {}
  int was_read = !IS(event, "hang_up") && !IS(event, "quit");
  int is_right = !was_read || shared->received == (written < 0 ? 0 : written);
  puts(!is_right ? "wrong" : written == SIZE ? "whole" : written > 0 ? "short" : "failed");
  exit(0);
}

// A thread that does either of these can take a signal that has woken another.
_Noreturn static void *run_bystander(void *unused) {
  sigset_t mask;
  sigemptyset(&mask);
  sigaddset(&mask, SIGUSR2);
  for (int how = 0;; how = !how) {
    if (strstr(threads, "seeker")) lseek(0, 0, SEEK_SET);
    if (strstr(threads, "masker")) pthread_sigmask(how, &mask, NULL);
    if (strstr(threads, "sleeper")) pause();
  }
}

static void handle(int signal) {}

int main(int count, char **words) {
  call = words[1], sink = words[2], event = words[3], threads = words[4];
  srand(atoi(words[5]));
  shared = mmap(0, sizeof *shared, PROT_READ | PROT_WRITE, MAP_SHARED | MAP_ANONYMOUS, -1, 0);
  for (int at = 0; at < SIZE; at++) data[at] = rand();
  for (int at = 0, start = 0; at < PIECES; start += pieces[at++].iov_len) {
    long sizes[] = {0, 1, 4096, rand() % (SIZE / PIECES)};
    pieces[at] = (struct iovec){data + start, at < PIECES - 1 ? sizes[rand() % 4] : SIZE - start};
  }

  signal(SIGUSR1, SIG_IGN);
  signal(SIGPIPE, SIG_IGN);
  signal(SIGALRM, handle);
  if (IS(event, "handled_child")) signal(SIGCHLD, handle);

  if (pipe(trigger)) abort();
  for (int round = 0; round < ROUNDS; round++) {
    if (!fork()) close(trigger[1]), _exit(read(trigger[0], data, 1));
  }

  if (pipe(go)) abort();
  open_sink();
  if (!fork()) close(go[1]), close(ends[1]), read_slowly(getppid());
  close(ends[0]);
  close(trigger[1]);

  // The first word of THREADS is the main thread's part.
  pthread_t other;
  int main_writes = !strncmp(threads, "writer", 6);
  if (strchr(threads, '+')) pthread_create(&other, 0, main_writes ? run_bystander : run_writer, 0);
  (main_writes ? run_writer : run_bystander)(NULL);
}
