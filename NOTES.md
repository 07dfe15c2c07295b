# Notes

## Open questions about the spec
- **Should a command that reads everything and then fails be rerun?** Today it isn't, unless it
  complained about seeking or misused the pipe. Its failure is passed on, since nothing blames the
  pipe. So a tool that words a failed seek as "corrupt file", after reading a small input whole,
  isn't retried.
- **Is the rerun always the accepted attempt?** Today it is, even if it fails or reads only a part,
  because there's nothing better left to try. So its output isn't held back.

## Rules that must always hold
1. The rerun gets every byte that I piped in, and my command never sees a part of my data end as if
   it were the whole.
2. Only the accepted attempt's output and exit code reach me.
3. A command that read only part of my data through the pipe isn't believed, whatever it reports.
4. My command is rerun only on evidence, and at most once. Being slow isn't evidence.
5. The first attempt is over, with every process that it started, before the rerun begins.
6. When the adapter ends or is interrupted, no pipe, copy or child is left.
7. The adapter removes only what I said the command creates, and only if that name was free before.
