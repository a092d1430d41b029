// Messages for standard error, which wait here so that a slow reader holds up no cue.

import exec
import net
import queue
import system

pub type Waiting = queue.Queue<LogLine>

pub shared port Backlog = Waiting { handle }

// It has no limit, so that adding a message never waits and none is dropped.
pub fn empty() -> Waiting { queue.Queue<LogLine>.new(system.no_limit) }

fn backlog(take request: queue.Request<LogLine>) -> queue.Response<LogLine> {
  Backlog.handle(request)
}

pub fn add(take message: LogLine) {
  if not queue.try_put(backlog, message) { panic("nothing is added after close") }
}

pub fn close() { queue.close(backlog) }

// Writes the messages as they come, until `close`, and lets other tasks run while it waits. If
// standard error can't be written in that way, it leaves them for `write_rest`.
pub fn write_as_added() {
  :ok(stderr) = Exec.standard_stream(:error) else return
  while queue.pop(backlog) is :ok(message) {
    if Net.write(stderr, "{message.unquoted()}\n") is not :sent { return }
  }
}

// This blocks every task until the messages are read, so it's only for when the match is over.
pub fn write_rest() {
  for message in queue.drain(backlog) { Log.line(message) }
}
