// Plays one tone on the game's synthesizer, takes another back, and downloads what would have reached
// the speakers. sound.sh runs this page, and supplies speaker.stet.
import browser
import json
import site
import ./speaker { Speaker, Synthesizer }

const config = site.Config { permissions: [:code_in_public_folder] }
const a4 = 5
const e5 = 9

with Speaker = Synthesizer {}

view Page() {
  <button on.click={await record()}>"Play the red ball's A4 in half a second"</button>
}

fn record() {
  recorder = await JsValue.any_import("/recorder.js")
  now = Speaker.now()
  Speaker.play(:bounce(e5, :blue), now + 0.25)
  Speaker.cancel(now)
  Speaker.play(:bounce(a4, :red), now + 0.5)

  // The A4 doesn't start after this, so it's left alone.
  Speaker.cancel(now + 0.5)
  rendering = recorder.any_call("render", []) else panic("the recorder gave nothing")
  sound = (await rendering.any_result())?.as<AudioBuffer>() else panic("that isn't a sound")
  samples = sound.get_channel_data(0).list().map(sample => F64(sample))
  Files.download(File([json.encode(samples)], "samples.json"))
}
