// The machine's sounds, which are all made from plain tones.
import browser
import storage
import ./coins { Coin }
import ./shelf { landed_tick, tick_ms }
import ./shift { Move }

live muted = storage.slot("muted", false)
pub live is_on = not @muted.value

var audio: AudioContext? = none

pub fn toggle() { @muted.set(@is_on) }

pub fn accompany(move: Move) {
  match move {
    :drop_coin(coin, _) => drop_coin(coin)
    :show_me => wake()
    :peek | :second_chance => {}
  }
}

// The coin is heard as it lands.
pub fn drop_coin(coin: Coin) {
  wake()
  clink(coin, delay: F64(landed_tick) * tick_ms / 1000.0)
}

// A browser allows sound only after a click or a key press, so each drop calls this, and so does
// "Show me".
fn wake() {
  if @audio is none and window.supports("AudioContext") { @audio = AudioContext() }
}

// A smaller coin rings higher. Its overtones are out of tune, as metal's are.
pub fn clink(coin: Coin, delay: F64 = 0.0) {
  for overtone in [1.0, 1.59, 2.31] {
    tone(overtone * 70000.0 / coin.radius, delay, 0.4 / overtone, 0.05)
  }
}

pub fn jingle(is_happy: Bool) {
  notes = if is_happy { [523.3, 659.3, 784.0, 1046.5] } else { [311.1, 293.7, 277.2, 220.0] }
  for i, note in notes { tone(note, 0.11 * F64(i), 0.5, 0.14) }
}

// The delay and the length are in seconds.
fn tone(frequency: F64, delay: F64, length: F64, loudness: F64) {
  context = @audio else return
  if not @is_on { return }
  start = context.current_time + delay
  wave = OscillatorNode(context, frequency: frequency, type: :triangle)
  volume = GainNode(context)
  volume.gain.set_value_at_time(loudness, start)
  volume.gain.exponential_ramp_to_value_at_time(0.0005, start + length)
  wave.connect(volume)
  volume.connect(context.destination)
  wave.start(start)
  wave.stop(start + length)
}
