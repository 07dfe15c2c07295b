stet 55 sha384:26ddffcae810c9e652173bd82c143449b901fbec22662ef3d37be99e9c436ea6b13803723d2f2c6d0cbd96cded67af8a

// All that this program may access. If its code needs more, stet check says what to add.
limits src/main.stet
  may run anything
  may read anything  // It looks at the folder that each --creates is in.
  may edit anything  // No narrower line covers PATH.kept, beside each --creates. See main's claims.
  only src/job, src/launcher, src/watch may use exec.any_program
  only src/launcher may use exec.replace
  only src/input may use Stdin
  only src/proc/descriptors may use system.Path.any_links

// A sandboxed library can't watch or examine files, trace processes or end the program, so these
// few system calls are made in this process.
foreign src/inotify trusted
foreign src/fanotify trusted
foreign src/statx trusted
foreign src/raise trusted
foreign src/ptrace trusted
