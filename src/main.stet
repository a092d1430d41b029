// keeper [--rate FPS] TEMPLATES

import cli
import io
import reopen
import system
import tasks
import ./frames { Rate }
import ./live
import ./renderer { Renderer }

// Keeps a score bug on air, through crashes of its renderer. It reads commands from standard input:
//   layer NAME TEMPLATE, text LAYER TEXT, on LAYER, off LAYER,
//   clock LAYER up|down TIME, start LAYER, stop LAYER,
//   follow LAYER LEADER [hide], unfollow LAYER, reset LAYER [TIME],
//   tenths LAYER SECONDS|off
data Options {
  templates: cli.File,
  rate: Rate = :fps_25,  // the output's frames per second
}

Options is cli.Cli { templates as "TEMPLATES", rate as "--rate FPS" }

fn main() -> u8 {
  options = cli.read<Options>("keeper") catch e { return cli.report(e) }
  templates = io.read_text(options.templates.path()) catch e { return io.report(2, "keeper: {e}") }
  renderer = reopen.after_crash(() => Renderer.open(templates)) catch e {
    problem = system.unquoted_line(e.message)
    return io.report(2, "keeper: {options.templates}: line {e.line}: {problem}")
  }

  // Returning would wait for the renderer to close, which a frozen one can't. It saves nothing.
  tasks.quit(run_to_end(renderer, options.rate))
}

// Returns the exit code.
fn run_to_end(renderer: Renderer, rate: Rate) -> u8 {
  refused = live.run(renderer, rate) catch e { return io.report(2, "keeper: {e}") }
  if refused > 0 { 1 } else { 0 }
}
