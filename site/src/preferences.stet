// Her preferences, which outlast any one invoice.
import json { Json }
import storage

data Preferences { has_single_keys: Bool = false, reads_aloud: Bool = false }
Preferences is Json

// They're under this name in her browser, so it has to stay.
live saved = storage.slot("settings", Preferences {})

// Shortcuts need Alt unless she says otherwise, since a screen reader keeps single letters for
// itself.
pub live has_single_keys = @saved.value.has_single_keys

pub fn set_single_keys(is_on: Bool) { @saved.change(it => it.has_single_keys = is_on) }

// This is off at first, since it would talk over a screen reader.
pub live reads_aloud = @saved.value.reads_aloud

pub fn set_reads_aloud(is_on: Bool) { @saved.change(it => it.reads_aloud = is_on) }
