// Reads all of the file argv[2], and then makes the request that argv[1] names, straight to the
// system. It's aimed at that file, or at argv[3] if there is one. Whatever comes of it, the program
// prints the result and exits with 0. It's linked statically, so no library could see the request.
#define _GNU_SOURCE
#include <fcntl.h>
#include <stdio.h>
#include <string.h>
#include <sys/syscall.h>
#include <sys/uio.h>
#include <unistd.h>

// These are static so that a 32-bit call can point at them.
static char buffer[1 << 16];
static long offset = 1;
static struct iovec piece = {buffer, 2};
static unsigned piece32[2];

#ifdef __x86_64__
static long call32(long number, long a, long b, long c, long d, long e) {
  // The sixth argument, in ebp, is 0.
  __asm__ volatile("mov %%rbp, %%r12; xor %%ebp, %%ebp; int $0x80; mov %%r12, %%rbp"
                   : "+a"(number)
                   : "b"(a), "c"(b), "d"(c), "S"(d), "D"(e)
                   : "r8", "r9", "r10", "r11", "r12", "memory");
  return (int)number;
}
#endif

static long request(const char *name, long fd) {
  int ends[2];
  long sink = pipe(ends) ? -1 : ends[1], copy = open(".", O_TMPFILE | O_WRONLY, 0600);
#define ON(word, call) if (!strcmp(name, word)) return call
  ON("rewind", syscall(SYS_lseek, fd, 0L, SEEK_SET));
  ON("end", syscall(SYS_lseek, fd, 0L, SEEK_END));
  ON("back", syscall(SYS_lseek, fd, -1L, SEEK_CUR));
  ON("far", syscall(SYS_lseek, fd, 1L << 32, SEEK_CUR));
  ON("data", syscall(SYS_lseek, fd, 0L, SEEK_DATA));
  ON("wide_descriptor", syscall(SYS_lseek, fd + (1L << 32), 0L, SEEK_SET));
  ON("pread", syscall(SYS_pread64, fd, buffer, 2L, 1L));
  ON("pread_nothing", syscall(SYS_pread64, fd, buffer, 0L, 0L));
  ON("preadv", syscall(SYS_preadv, fd, &piece, 1L, 1L, 0L));
  ON("preadv2", syscall(SYS_preadv2, fd, &piece, 1L, 0L, 0L, 0L));
  ON("sendfile", syscall(SYS_sendfile, sink, fd, &offset, 2L));
  ON("splice", syscall(SYS_splice, fd, &offset, sink, 0L, 2L, 0L));
  ON("copy", syscall(SYS_copy_file_range, fd, &offset, copy, 0L, 2L, 0L));

  ON("tell", syscall(SYS_lseek, fd, 0L, SEEK_CUR));
  ON("preadv2_on", syscall(SYS_preadv2, fd, &piece, 1L, -1L, 0L, 0L));
  ON("sendfile_on", syscall(SYS_sendfile, sink, fd, 0L, 2L));
  ON("splice_on", syscall(SYS_splice, fd, 0L, copy, &offset, 2L, 0L));
  ON("copy_on", syscall(SYS_copy_file_range, fd, 0L, copy, &offset, 2L, 0L));
  ON("closed", syscall(SYS_lseek, 99L, 0L, SEEK_SET));
  ON("negative", syscall(SYS_lseek, -1L, 0L, SEEK_SET));
#ifdef __x86_64__
  piece32[0] = (long)buffer, piece32[1] = 2;
  ON("32_lseek", call32(19, fd, 1, SEEK_SET, 0, 0));
  ON("32_llseek", call32(140, fd, 1, 0, (long)&offset, SEEK_CUR));
  ON("32_pread", call32(180, fd, (long)buffer, 2, 1, 0));
  ON("32_preadv", call32(333, fd, (long)piece32, 1, 1, 0));
  ON("32_preadv2", call32(378, fd, (long)piece32, 1, -1, 0));
  ON("32_sendfile", call32(187, sink, fd, (long)&offset, 2, 0));
  ON("32_sendfile64", call32(239, sink, fd, (long)&offset, 2, 0));
  ON("32_splice", call32(313, fd, (long)&offset, sink, 0, 2));
  ON("32_copy", call32(377, fd, (long)&offset, copy, 0, 2));

  ON("32_tell", call32(19, fd, 0, SEEK_CUR, 0, 0));
  ON("32_lltell", call32(140, fd, 0, 0, (long)&offset, SEEK_CUR));
  ON("32_preadv2_on", call32(378, fd, (long)piece32, 1, -1, -1));
#endif
  _exit(2);
}

int main(int count, char **words) {
  int input = open(words[2], O_RDONLY);
  while (read(input, buffer, sizeof buffer) > 0) {}
  printf("%ld\n", request(words[1], count > 3 ? open(words[3], O_RDONLY) : input));
}
