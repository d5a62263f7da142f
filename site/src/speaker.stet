// Runs the synthesizer on the browser's audio thread, and passes it orders.
import browser
import sound
import ./audio/synth { Order, Synth }

// A browser allows sound only after a click or a key press, so this is made at the first of those
// that asks for any.
var audio: AudioContext? = none
var orders: List<Order> = []

pub var is_on = false
pub var has_failed = false

pub fn switch_on() {
  if @audio is not none {
    resume()
  } else if window.supports("AudioContext") {
    @audio = AudioContext()
  } else {
    @has_failed = true
  }
}

// A phone suspends the sound for a call, and leaves it to the page to start it again.
action resume() {
  restart if running

  context = @audio else return
  await context.resume() catch _ { @has_failed = true }
}

pub fn send(take order: Order) {
  if not @has_failed { @orders.push(order) }
}

task perform {
  run while @audio is not none

  context = @audio else return
  rate = F64(context.sample_rate)
  var (node, synth) = await sound.keep(context, () => Synth(rate), Synth.fill, channels: 2) else {
    @has_failed = true
    return
  }

  node.connect(context.destination)
  @is_on = true
  loop {
    await until not @orders.is_empty()
    batch = copy @orders
    @orders = []
    await synth.run((edit it) => for order in batch { it.obey(order) })
  }
}
