// A stand-in for the renderer. A call of the C library would add its real time to a scene's
// simulated time, so the scenes that count frames draw with this.

import sim
import ../frames { Frames }
import ../renderer { Graphics, Renderer }

pub type Call = take_off | build | set_text | set_frame | take_on | draw

// How long a generated delay or outage lasts.
pub type Millis = Int where 0 <= it <= 3000

// A delay or an outage that the keeper will give up on long before it ends.
pub const endless = 1h

// What each new renderer does until an outage is over.
pub type Trouble = loads_slowly | wont_start | crashes_again | hangs_again
data Outage { trouble: Trouble, until: MonotonicTime }

// Its picture is the texts that are on air, from the bottom up.
pub shared type FakeGraphics {
  texts: Map<Text, Text> = Map(),
  pub frames: Map<Text, Frames> = Map(),
  pub on_air: List<Text> = [],
  pub next_delays: Map<Call, Duration> = Map(),
  has_crashed: Bool = false,
  outage: Outage? = none,
}

pub fn FakeGraphics.new() -> FakeGraphics { FakeGraphics {} }

// The keeper finds out at its next draw.
pub fn FakeGraphics.crash(edit self) { @has_crashed = true }

// The next such call isn't answered.
pub fn FakeGraphics.hang(edit self, call: Call) { @next_delays[call] = endless }

// For this long from now, each new renderer has this trouble.
pub fn FakeGraphics.begin_outage(edit self, trouble: Trouble, length: Duration) {
  @outage = Outage { trouble, until: Clock.monotonic() + length }
}

// It crashes now, and a new renderer has loaded its templates this long afterward.
pub fn FakeGraphics.crash_for(edit self, length: Duration) {
  @crash()
  @begin_outage(:loads_slowly, length)
}

fn FakeGraphics.delay(edit self, call: Call) {
  if @next_delays.swap_remove(call) is some(delay) { Sim.delay(delay.ms()) }
}

pub FakeGraphics is Graphics {
  forward open, template_names

  fn reset(edit self, _: Renderer) -> Renderer.reset {
    self = FakeGraphics { outage: @outage }
    if @outage is some(outage) and Clock.monotonic() < outage.until {
      match outage.trouble {
        :loads_slowly => Sim.delay((outage.until - Clock.monotonic()).ms())
        :wont_start => return :failed(:needs_reset)
        :crashes_again => @crash()
        :hangs_again => @hang(:draw)
      }
    }

    :ok
  }

  fn build(edit self, _: Renderer, _layer: Str, _template: Str) -> Renderer.build {
    @delay(:build)
    :ok
  }

  fn set_frame(edit self, _: Renderer, layer: Str, frame: Frames) -> Renderer.set_frame {
    @delay(:set_frame)
    @frames[layer] = frame
    :ok
  }

  fn set_text(edit self, _: Renderer, layer: Str, text: Str) -> Renderer.set_text {
    @delay(:set_text)
    @texts[layer] = text
    :ok
  }

  fn take_on(edit self, _: Renderer, layer: Str) -> Renderer.take_on {
    @delay(:take_on)
    @on_air.push(layer)
    :ok
  }

  fn take_off(edit self, _: Renderer, layer: Str) -> Renderer.take_off {
    @delay(:take_off)
    @on_air.retain(other => other != layer)
    :ok
  }

  fn draw(edit self, _: Renderer) -> Renderer.draw {
    @delay(:draw)
    if @has_crashed { return :failed(:needs_reset) }
    :ok(@on_air.map(layer => @texts.get(layer) else "?").join(" ") + "\n")
  }
}
