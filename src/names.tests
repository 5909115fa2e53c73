import random { Rng }
import ./billing { bill }
import ./family { Child }
import ./samples { ada, ben, family_of, grant, oak_street }

// Each is a different name, though some are close.
const names: List<Text> = ["Zoë", "Zoe", "Ann Marie", "Anne Marie", "Αθηνάς", "Age 2", "Age 3"]

fn one_of(edit rng: Rng, choices: [Str]) -> Text {
  rng.choice(choices) else panic("there are choices")
}

// The name as someone might type or paste it.
fn respelled(edit rng: Rng, name: Str) -> Text {
  spaces: List<Str> = [" ", "  ", "\t", "\u{a0}", "\u{3000}"]
  invisible: List<Str> = ["\u{ad}", "\u{200b}", "\u{200e}", "\u{2060}", "\u{feff}"]
  var typed = if rng.chance(0.3) { one_of(edit rng, spaces) } else { "" }
  for char in (if rng.chance(0.5) { unicode.nfd(name) } else { name }).chars {
    if char == ' ' {
      typed.add(one_of(edit rng, spaces))
    } else {
      typed.push_char(if rng.chance(0.3) { unicode.upper_char(char) } else { char })
    }

    if rng.chance(0.1) { typed.add(one_of(edit rng, invisible)) }
  }

  if rng.chance(0.3) { typed.add(one_of(edit rng, spaces)) }
  typed
}

test "two children or schemes are refused just if they have one name, however typed" (seed: u64) {
  var rng = random.new(seed)
  for a in names {
    for b in names {
      first = respelled(edit rng, a)
      second = respelled(edit rng, b)
      siblings = family_of([Child { ..ada([]), name: first }, Child { ..ben([]), name: second }])
      schemes =
        family_of([Child { ..ada([]), funded_hours: [grant(first, 6, 15), grant(second, 6, 15)] }])
      if a == b {
        expect bill(oak_street(), siblings) fails :repeated_child(_)
        expect bill(oak_street(), schemes) fails :repeated_scheme("Ada", _)
      } else {
        expect bill(oak_street(), siblings).accounts.map(each => each.child) == [first, second]
        expect bill(oak_street(), schemes).total == 0
      }
    }
  }
}
