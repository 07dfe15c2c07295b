// The system calls behind ptrace.stet. Every decision is made in Stet.
// cc: -D_GNU_SOURCE
#include "stet.h"
#include <elf.h>
#include <errno.h>
#include <linux/filter.h>
#include <linux/seccomp.h>
#include <signal.h>
#include <stdio.h>
#include <string.h>
#include <sys/prctl.h>
#include <sys/ptrace.h>
#include <sys/syscall.h>
#include <sys/uio.h>
#include <sys/user.h>
#include <sys/wait.h>
#include <unistd.h>

static StetOutcome ptrace_submit(int64_t ancestor, InstructionList filter, StetOutcome ok(void)) {
  struct sock_fprog program = {filter.size, stet_allocate(filter.size * sizeof *program.filter)};
  for (int at = 0; at < program.len; at++) {
    Instruction step = filter.data[at];
    program.filter[at] = (struct sock_filter){step.code, step.if_true, step.if_false, step.operand};
  }

  // Stet's runtime has made this process untraceable. If these don't undo that, `attach` fails.
  prctl(PR_SET_DUMPABLE, 1L, 0L, 0L, 0L);
  prctl(PR_SET_PTRACER, ancestor, 0L, 0L, 0L);

  // Without SPEC_ALLOW, some kernels would turn off speculation, and slow the whole command.
  if (prctl(PR_SET_NO_NEW_PRIVS, 1L, 0L, 0L, 0L) < 0 ||
      syscall(SYS_seccomp, SECCOMP_SET_MODE_FILTER, SECCOMP_FILTER_FLAG_SPEC_ALLOW, &program) < 0) {
    return stet_fail("seccomp: %s", strerror(errno));
  }

  return ok();
}

static long describe(pid_t thread, struct __ptrace_syscall_info *info) {
  return ptrace(PTRACE_GET_SYSCALL_INFO, thread, sizeof *info, info);
}

static StetOutcome ptrace_attach(int64_t process, StetOutcome ok(void)) {
  // Otherwise each stop would also wake the runtime's signal thread.
  sigaction(SIGCHLD, &(struct sigaction){.sa_handler = SIG_DFL, .sa_flags = SA_NOCLDSTOP}, NULL);

  long options = PTRACE_O_TRACESECCOMP | PTRACE_O_EXITKILL | PTRACE_O_TRACEFORK |
                 PTRACE_O_TRACEVFORK | PTRACE_O_TRACECLONE | PTRACE_O_TRACEEXIT |
                 PTRACE_O_TRACEEXEC | PTRACE_O_TRACESYSGOOD;

  // The process is stopped once, to see that its stops can be described, which needs Linux 5.3.
  pid_t pid = process;
  struct __ptrace_syscall_info info;
  if (ptrace(PTRACE_SEIZE, pid, 0L, options) < 0 || ptrace(PTRACE_INTERRUPT, pid, 0L, 0L) < 0 ||
      waitpid(pid, NULL, __WALL) < 0 || describe(pid, &info) < 0 ||
      ptrace(PTRACE_CONT, pid, 0L, 0L) < 0) {
    return stet_fail("ptrace: %s", strerror(errno));
  }

  return ok();
}

// For a thread that's ending. Returns false if it wasn't in a call, or is hidden.
static bool read_last_call(pid_t thread, Call *call) {
  char path[32];
  snprintf(path, sizeof path, "/proc/%d/syscall", thread);
  FILE *file = fopen(path, "re");
  if (!file) return false;

  uint64_t *word = call->arguments.data;
  int count = fscanf(file, "%u %lx %lx %lx %lx %lx %lx", &call->number, word, word + 1, word + 2,
                     word + 3, word + 4, word + 5);
  fclose(file);
  return count == 7;
}

static StopOrNone stopped(pid_t thread, Cause cause) {
  return (StopOrNone){.is_some = true, .value = {.thread = thread, .cause = cause}};
}

static StetOutcome ptrace_next_stop(StetOutcome ok(StopOrNone result)) {
  for (;;) {
    siginfo_t change;
    if (waitid(P_ALL, 0, &change, WEXITED | WNOWAIT | __WALL) < 0) {
      if (errno == EINTR) continue;
      return errno == ECHILD ? ok((StopOrNone){0}) : stet_fail("waitid: %s", strerror(errno));
    }

    pid_t thread = change.si_pid;
    if (change.si_code != CLD_TRAPPED) return ok(stopped(thread, (Cause){.kind = Cause_ended}));

    // Only an ending is left in place. The thread may have been killed since the first look.
    if (waitid(P_PID, thread, &change, WSTOPPED | WNOHANG | __WALL) < 0 || !change.si_pid) continue;

    int event = change.si_status >> 8;
    long signal = change.si_status & 0xff;
    if (event == PTRACE_EVENT_STOP && signal != SIGTRAP) {
      ptrace(PTRACE_LISTEN, thread, 0L, 0L);  // It has been paused, and stays so until SIGCONT.
    } else if (event == PTRACE_EVENT_STOP) {
      return ok(stopped(thread, (Cause){.kind = Cause_trapped}));
    } else if (event == PTRACE_EVENT_EXEC) {
      return ok(stopped(thread, (Cause){.kind = Cause_replaced}));
    } else if (!event && signal != (SIGTRAP | 0x80)) {
      siginfo_t info = {0};
      ptrace(PTRACE_GETSIGINFO, thread, 0L, &info);
      Signal taken = {.number = signal, .code = info.si_code, .sender = info.si_pid};
      return ok(stopped(thread, (Cause){.kind = Cause_signaled, .signaled = taken}));
    } else if (event && event != PTRACE_EVENT_SECCOMP && event != PTRACE_EVENT_EXIT) {
      ptrace_resume(thread, 0);
    } else {
      struct __ptrace_syscall_info info;
      if (describe(thread, &info) < 0) {
        if (errno == ESRCH) continue;  // It has just been killed, and will stop again as it ends.
        return stet_fail("ptrace: %s", strerror(errno));
      }

      if (info.op == PTRACE_SYSCALL_INFO_ENTRY || info.op == PTRACE_SYSCALL_INFO_EXIT) {
        CauseKind kind = info.op == PTRACE_SYSCALL_INFO_ENTRY ? Cause_entering : Cause_returning;
        return ok(stopped(thread, (Cause){.kind = kind}));
      }

      Call call = {.abi = info.arch};
      if (info.op == PTRACE_SYSCALL_INFO_SECCOMP) {
        call.number = info.seccomp.nr;
        memcpy(&call.arguments, info.seccomp.args, sizeof info.seccomp.args);
      } else if (!read_last_call(thread, &call)) {
        ptrace_resume(thread, 0);
        continue;
      }

      return ok(stopped(thread, (Cause){.kind = Cause_calling, .calling = call}));
    }
  }
}

static U64OrNone ptrace_peek(int64_t thread, uint64_t address) {
  errno = 0;
  uint64_t word = ptrace(PTRACE_PEEKDATA, (pid_t)thread, address, 0L);
  return (U64OrNone){.is_some = errno == 0, .value = word};
}

static RegistersOrNone ptrace_registers(int64_t thread) {
  struct __ptrace_syscall_info info;
  struct user_regs_struct all;
  if (describe(thread, &info) < 0) return (RegistersOrNone){0};

  Registers found = {.call.abi = info.arch, .position = info.instruction_pointer};
#ifdef __x86_64__
  if (ptrace(PTRACE_GETREGS, (pid_t)thread, 0L, &all) < 0) return (RegistersOrNone){0};
  found.call.number = all.orig_rax;
  found.call.arguments = (U64Array6){{all.rdi, all.rsi, all.rdx, all.r10, all.r8, all.r9}};
  found.returned = all.rax;
#else
  struct iovec room = {&all, sizeof all};
  if (ptrace(PTRACE_GETREGSET, (pid_t)thread, NT_PRSTATUS, &room) < 0) return (RegistersOrNone){0};
  found.call.number = all.regs[8];
  found.returned = all.regs[0];
#endif
  return (RegistersOrNone){.is_some = true, .value = found};
}

static void ptrace_set_registers(int64_t thread, Registers registers) {
#ifdef __x86_64__
  struct user_regs_struct all;
  if (ptrace(PTRACE_GETREGS, (pid_t)thread, 0L, &all) < 0) return;

  uint64_t *word = registers.call.arguments.data;
  all.rdi = word[0], all.rsi = word[1], all.rdx = word[2];
  all.r10 = word[3], all.r8 = word[4], all.r9 = word[5];
  all.orig_rax = registers.call.number;
  all.rax = registers.returned;
  all.rip = registers.position;
  ptrace(PTRACE_SETREGS, (pid_t)thread, 0L, &all);
#endif
}

static void ptrace_follow_call(int64_t thread) { ptrace(PTRACE_SYSCALL, (pid_t)thread, 0L, 0L); }

static void ptrace_interrupt(int64_t thread) { ptrace(PTRACE_INTERRUPT, (pid_t)thread, 0L, 0L); }

static void ptrace_reap(int64_t thread) { waitpid(thread, NULL, WNOHANG | __WALL); }

static void ptrace_resume(int64_t thread, int64_t signal) {
  ptrace(PTRACE_CONT, (pid_t)thread, 0L, signal);
}
