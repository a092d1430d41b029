// A stand-in for the renderer. A call of the C library would add its real time to a scene's
// simulated time, so the scenes that count frames draw with this.

import sim
import ../frames { Frames }
import ../renderer { Graphics, Renderer }

pub type Call = take_off | build | set_text | set_frame | take_on | draw

// How long a generated delay or outage lasts.
pub type Millis = Int where 0 <= it <= 3000

// What each new renderer does until an outage is over.
pub type Trouble = loads_slowly | wont_start | crashes_again | hangs_again
pub data Outage { trouble: Trouble, until: MonotonicTime }

// Its picture is the texts that are on air, from the bottom up.
pub shared type FakeGraphics {
  pub texts: Map<Text, Text> = Map(),
  pub frames: Map<Text, Frames> = Map(),
  pub on_air: List<Text> = [],
  pub has_crashed: Bool = false,
  pub restart_ms: Int = 0,
  pub next_delays_ms: Map<Call, Int> = Map(),
  pub outage: Outage? = none,
}

fn FakeGraphics.delay(edit self, call: Call) {
  if @next_delays_ms.swap_remove(call) is some(ms) { Sim.delay(ms) }
}

pub FakeGraphics is Graphics {
  forward open, template_names

  fn reset(edit self, _: Renderer) -> Renderer.reset {
    Sim.delay(@restart_ms)
    self = FakeGraphics { outage: @outage }
    if @outage is some(outage) and Clock.monotonic() < outage.until {
      match outage.trouble {
        :loads_slowly => Sim.delay((outage.until - Clock.monotonic()).ms())
        :wont_start => return :failed(:needs_reset)
        :crashes_again => @has_crashed = true
        :hangs_again => @next_delays_ms[:draw] = 3_600_000
      }
    }

    :ok
  }

  fn build(edit self, _: Renderer, _layer: Str, _template: Str) -> Renderer.build {
    @delay(:build)
    :ok
  }

  fn set_frame(edit self, _: Renderer, layer: Str, frame: Frames) -> Renderer.set_frame {
    @delay(:set_frame)
    @frames[layer] = frame
    :ok
  }

  fn set_text(edit self, _: Renderer, layer: Str, text: Str) -> Renderer.set_text {
    @delay(:set_text)
    @texts[layer] = text
    :ok
  }

  fn take_on(edit self, _: Renderer, layer: Str) -> Renderer.take_on {
    @delay(:take_on)
    @on_air.push(layer)
    :ok
  }

  fn take_off(edit self, _: Renderer, layer: Str) -> Renderer.take_off {
    @delay(:take_off)
    @on_air.retain(other => other != layer)
    :ok
  }

  fn draw(edit self, _: Renderer) -> Renderer.draw {
    @delay(:draw)
    if @has_crashed { return :failed(:needs_reset) }
    :ok(@on_air.map(layer => @texts.get(layer) else "?").join(" ") + "\n")
  }
}
