// The browser's own speech, for someone who has no screen reader running.
import browser

pub port Voice {
  // Stops whatever is being said, and says this. It's false if there's no voice to say it with.
  speak(text: Str) -> Bool
}

pub data BrowserVoice {}

pub BrowserVoice is Voice {
  fn speak(self, text: Str) -> Bool {
    speech = window.speech_synthesis
    speech.cancel()

    // Even with nothing to say, asking for the voices makes the browser start to load them.
    voices = speech.get_voices()
    if text.is_empty() { return true }

    // Some voices send their text to a server, and an invoice mustn't leave this device.
    local = voices.filter(voice => voice.local_service and voice.lang.starts_with("en"))
    voice = local.first_where(it => it.default) else local.first() else return false
    utterance = SpeechSynthesisUtterance(text)
    utterance.voice = voice
    speech.speak(utterance)
    true
  }
}
