// Chooses which of the browser's voices reads aloud.

pub data Speaker { language: Text, is_local: Bool, is_default: Bool }

// Some voices send their text to a server, and an invoice mustn't leave this device.
pub fn choose_speaker(speakers: [Speaker]) -> Int? {
  claim if result is some(at) { 0 <= at < speakers.size and speakers[at].is_local }
  claim (result is none) == not speakers.any(it => it.is_local and it.language.starts_with("en"))

  speakers.find_where(it => is_usable(it) and it.is_default) else speakers.find_where(is_usable)
}

fn is_usable(speaker: Speaker) -> Bool { speaker.is_local and speaker.language.starts_with("en") }

test "the default voice is preferred, unless it's on a server or isn't English" {
  local = Speaker { language: "en-GB", is_local: true, is_default: false }
  default = Speaker { ..local, is_default: true }
  unusable = each(Speaker { ..default, is_local: false }, Speaker { ..default, language: "fr" })
  expect choose_speaker([local, default]) == 1
  expect choose_speaker([unusable, local]) == 1
  expect choose_speaker([unusable]) is none
}
