// Like seeker.c, for the requests that a program puts in memory, and then hands over in a batch.
// Each batch has a harmless request first. It exits with 3 if the system lacks that way to ask.
#define _GNU_SOURCE
#include <fcntl.h>
#include <linux/aio_abi.h>
#include <linux/io_uring.h>
#include <stdio.h>
#include <string.h>
#include <sys/mman.h>
#include <sys/syscall.h>
#include <sys/uio.h>
#include <unistd.h>

static char buffer[1 << 16];
static struct iovec piece = {buffer, 2};

static long aio(int opcode, int fd, void *into, long size) {
  aio_context_t context = 0;
  if (syscall(SYS_io_setup, 2, &context) < 0) _exit(3);

  struct iocb first = {.aio_fildes = open("/dev/zero", O_RDONLY)};
  struct iocb second = {.aio_lio_opcode = opcode, .aio_fildes = fd, .aio_offset = 1,
                        .aio_buf = (long)into, .aio_nbytes = size};
  struct io_event events[2];
  long count = syscall(SYS_io_submit, context, 2, (struct iocb *[]){&first, &second});
  return syscall(SYS_io_getevents, context, count, 2, events, NULL) == 2 ? events[1].res : -1;
}

static long uring(unsigned flags, struct io_uring_sqe second) {
  struct io_uring_params layout = {.flags = flags};
  int ring = syscall(SYS_io_uring_setup, 2, &layout);
  if (ring < 0) _exit(3);

  char *counts = mmap(0, 4096, PROT_READ | PROT_WRITE, MAP_SHARED, ring, IORING_OFF_SQ_RING);
  struct io_uring_sqe *slots = mmap(0, 128, PROT_READ | PROT_WRITE, MAP_SHARED, ring, IORING_OFF_SQES);
  if (second.flags & IOSQE_FIXED_FILE) {
    syscall(SYS_io_uring_register, ring, IORING_REGISTER_FILES, &second.fd, 1);
    second.fd = 0;
  }

  slots[0] = (struct io_uring_sqe){.opcode = IORING_OP_NOP};
  slots[1] = second;
  memcpy(counts + layout.sq_off.array, (unsigned[]){0, 1}, 8);
  __atomic_store_n((unsigned *)(counts + layout.sq_off.tail), 2, __ATOMIC_RELEASE);
  syscall(SYS_io_uring_enter, ring, 2, 2, IORING_ENTER_GETEVENTS | IORING_ENTER_SQ_WAKEUP, 0L, 0L);
  return ((struct io_uring_cqe *)(counts + layout.cq_off.cqes))[1].res;
}

static long request(const char *name, int fd) {
  int ends[2];
  int sink = pipe(ends) ? -1 : ends[1];
#define ON(word, call) if (!strcmp(name, word)) return call
#define SQE(op, ...) (struct io_uring_sqe){.opcode = IORING_OP_##op, __VA_ARGS__}
#define READ(...) SQE(READ, .fd = fd, .addr = (long)buffer, .len = 2, __VA_ARGS__)
#define SPLICE(at) SQE(SPLICE, .fd = sink, .off = -1, .splice_fd_in = fd, .splice_off_in = at, .len = 2)
  ON("aio_read", aio(IOCB_CMD_PREAD, fd, buffer, 2));
  ON("aio_readv", aio(IOCB_CMD_PREADV, fd, &piece, 1));
  ON("uring_read", uring(0, READ(.off = 0)));
  ON("uring_readv", uring(0, SQE(READV, .fd = fd, .addr = (long)&piece, .len = 1, .off = 1)));

  ON("aio_sync", aio(IOCB_CMD_FSYNC, fd, 0, 0));
  ON("uring_read_on", uring(0, READ(.off = -1)));
  ON("uring_splice_on", uring(0, SPLICE(-1)));

  ON("uring_registered", uring(0, READ(.flags = IOSQE_FIXED_FILE)));
  ON("uring_polled", uring(IORING_SETUP_SQPOLL, READ(.off = 0)));
  ON("uring_splice", uring(0, SPLICE(1)));
  _exit(2);
}

int main(int count, char **words) {
  int input = open(words[2], O_RDONLY);
  while (read(input, buffer, sizeof buffer) > 0) {}
  printf("%ld\n", request(words[1], count > 3 ? open(words[3], O_RDONLY) : input));
}
