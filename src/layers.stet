// A tablet's settings come in layers, most of which belong to where it is.
import json { Json }

pub type Key = Text where is_key(it), "must be 1 to 60 small letters, digits, dots or underscores"

fn is_key(text: Str) -> Bool {
  1 <= text.size <= 60 and text.bytes.all(c => c is 'a'..='z' | '0'..='9' | '.' | '_')
}

pub type Value = Text where 1 <= it.size <= 500
pub type Settings = Map<Key, Value>

// A later layer overrides an earlier one.
pub data Layers is Json {
  district: Settings,
  school: Settings,
  classroom: Settings,
  local: Settings,   // What a school has set on this tablet. It never leaves the school.
  device: Settings,  // What the district has set on this tablet. It goes wherever the tablet does.
}

pub fn Layers.effective(self) -> Settings {
  claim every key: Key {
    result.get(key)
      == (@device.get(key)
        else @local.get(key)
        else @classroom.get(key)
        else @school.get(key)
        else @district.get(key))
  }

  overlay(overlay(overlay(overlay(@district, @school), @classroom), @local), @device)
}

fn overlay(take base: Settings, top: Settings) -> Settings {
  claim every key: Key { result.get(key) == (top.get(key) else (old base).get(key)) }

  for key, value in top { base[key] = value }
  base
}
