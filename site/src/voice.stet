// The browser's own speech, for someone who has no screen reader running.
import browser
import ./voice_choice { Speaker, choose_speaker }

pub port Voice {
  // Stops whatever is being said, and says this. It's false if there's no voice to say it with.
  speak(text: Str) -> Bool
}

pub data BrowserVoice {}

pub BrowserVoice is Voice {
  fn speak(self, text: Str) -> Bool {
    speech = window.speech_synthesis
    speech.cancel()

    // Even with nothing to say, asking for the voices makes the browser start to load them.
    voices = speech.get_voices()
    if text.is_empty() { return true }

    speakers = voices.map(it => Speaker {
      language: it.lang,
      is_local: it.local_service,
      is_default: it.default,
    })

    at = choose_speaker(speakers) else return false
    utterance = SpeechSynthesisUtterance(text)
    utterance.voice = voices[at]
    speech.speak(utterance)
    true
  }
}
