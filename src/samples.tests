// The example kitchen, for the tests of every module.
import json
import ./kitchen { Kitchen }

pub const harbor_json: [u8] = embed "../examples/harbor.json"

pub const asked_json =
  `"asked": ["gluten", "milk", "egg", "soy", "sesame", "fish", "tree nuts", "meat"],`

pub fn harbor() -> Kitchen { json.decode_strict<Kitchen>(harbor_json) }

// Returns the example kitchen with a piece of its JSON replaced.
pub fn harbor_with(piece: Str, replacement: Str) -> Kitchen {
  expect harbor_json.contains(piece)
  json.decode_strict<Kitchen>(harbor_json.replace(piece, replacement))
}
