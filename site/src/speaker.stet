// Runs the synthesizer on the browser's audio thread, and passes it orders.
import browser
import sound
import ./audio/synth { Order, Synth }

// A page test can't hear the audio thread, so it puts a synthesizer of its own behind this.
pub port Speaker {
  switch_on()
  wait_until_on() within forever -> on
  send(order: Order)
}

// A browser allows sound only after a click or a key press, so this is made at the first of those
// that asks for any.
var audio: AudioContext? = none
var orders: List<Order> = []

var is_on = false
pub var has_failed = false

pub data BrowserSpeaker {}

pub BrowserSpeaker is Speaker {
  fn switch_on(self) {
    if speaker.audio is not none {
      resume()
    } else if window.supports("AudioContext") {
      speaker.audio = AudioContext()
    } else {
      speaker.has_failed = true
    }
  }

  fn wait_until_on(self) -> Speaker.wait_until_on {
    await until speaker.is_on
    :on
  }

  fn send(self, order: Order) {
    if not speaker.has_failed { speaker.orders.push(order) }
  }
}

// A phone suspends the sound for a call, and leaves it to the page to start it again.
action resume() {
  restart if running

  context = @audio else return
  await context.resume() catch _ { @has_failed = true }
}

task perform {
  run while @audio is not none

  context = @audio else return
  rate = F64(context.sample_rate)
  var (node, synth) = await sound.keep(context, () => Synth(rate), Synth.fill, channels: 2) else {
    @has_failed = true
    return
  }

  node.connect(context.destination)
  @is_on = true
  loop {
    await until not @orders.is_empty()
    batch = copy @orders
    @orders = []
    await synth.run((edit it) => for order in batch { it.obey(order) })
  }
}
