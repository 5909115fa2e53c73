// Tests of which spellings count as one name.
import random { Rng }
import ./billing { bill }
import ./contributions { Contribution }
import ./demo { amounts, demo_amounts, demo_center, demo_family, preschool }
import ./family { Child, Family }
import ./grants { Grant }
import ./random_families { pick }
import ./samples { ada, ben, booked, family_of, grant, oak_street }

// Each is a different name, though some are close.
const names: List<Text> = [
  "Zoë", "Zoe", "Ann Marie", "Anne Marie", "Ann-Marie", "Αθηνάς", "ΑΘΗΝΑΣ", "Age 2", "Age 3",
  "Işık", "Isik", "Thi", "Thị", "Thí", "Thiż", "Thiz", "D'Arcy", "D`Arcy", "DArcy",
]

// The characters in each of these count as one.
const alike: List<Text> = ["iIİı", "'‘’"]

// The name as someone might type or paste it.
fn respelled(edit rng: Rng, name: Str) -> Text {
  spaces: List<Text> = [" ", "  ", "\t", "\u{a0}", "\u{3000}"]
  invisible: List<Text> = ["\u{ad}", "\u{200b}", "\u{200e}", "\u{2060}", "\u{feff}"]
  var typed = if rng.chance(0.3) { pick(edit rng, spaces) } else { "" }
  for char in (if rng.chance(0.5) { unicode.nfd(name) } else { name }).chars {
    if char == ' ' {
      typed.add(pick(edit rng, spaces))
    } else if alike.first_where(group => group.char_list().has(char)) is some(group) {
      typed.push_char(pick(edit rng, group.char_list()))
    } else {
      typed.push_char(if rng.chance(0.3) { unicode.upper_char(char) } else { char })
    }

    if rng.chance(0.1) { typed.add(pick(edit rng, invisible)) }
  }

  if rng.chance(0.3) { typed.add(pick(edit rng, spaces)) }
  pick(edit rng, [typed, unicode.nfc(typed), unicode.nfd(typed)])
}

// The demo with its children renamed. Acme still pays for the second.
fn with_names(first: Str, second: Str) -> Family {
  var family = demo_family()
  family.children[0].name = first
  family.children[1].name = second
  family.employer_contributions[0].child = second
  family
}

test "a child who's listed twice is refused" {
  expect bill(oak_street(), family_of([ada([]), ada([])])) fails :repeated_child("Ada")
}

test "a child who's listed again in another spelling is refused" {
  zoe = Child { ..ada(booked("day", [4])), name: "Zo\u{eb}", funded_hours: [grant("A", 6, 15)] }
  again = Child { ..zoe, name: "Zoe\u{308}" }
  expect bill(oak_street(), family_of([zoe, again])) fails :repeated_child("Zoe\u{308}")
}

test "a child's name in Turkish capitals is the same name, but with an accent it's another" {
  expect amounts(bill(demo_center(), with_names("Zoe", "Zoë"))) == demo_amounts
  expect bill(demo_center(), with_names("Işık", "IŞIK")) fails :repeated_child("IŞIK")
}

test "a scheme that's listed twice for one child is refused" {
  child = Child { ..ada([]), funded_hours: [grant("A", 6, 15), grant("A", 6, 15)] }
  expect bill(oak_street(), family_of([child])) fails :repeated_scheme("Ada", "A")
}

test "a scheme that's listed again in another spelling is refused" {
  funded_hours = [grant("Preschool", 6, 15), grant("Preschool ", 6, 15)]
  child = Child { ..ada(booked("day", [4])), funded_hours }
  expect bill(oak_street(), family_of([child])) fails :repeated_scheme("Ada", "Preschool ")
}

test "a scheme that's repeated in Turkish capitals or with a curly apostrophe is refused" {
  (first, again) = each(("Okul Öncesi", "OKUL ÖNCESİ"), ("Children's Hours", "Children’s Hours"))
  var family = demo_family()
  grant = preschool(edit family)
  family.children[0].funded_hours = [first, again].map(scheme => Grant { ..grant, scheme })
  expect bill(demo_center(), family) fails :repeated_scheme("Ada", _)
}

test "a subsidy that's repeated in Turkish capitals or with a curly apostrophe is refused" {
  (first, again) =
    each(("Kadıköy Belediyesi", "KADIKÖY BELEDİYESİ"), ("Children's Fund", "Children’s Fund"))
  demo = demo_family()
  subsidies = [first, again].map(funder => Contribution { ..demo.subsidies[0], funder })
  expect bill(demo_center(), Family { ..demo, subsidies }) fails :repeated_subsidy(_)
}

test "two children, schemes or subsidies are refused just if they have one name" (seed: u64) {
  set_time_limit(120s)  // Each run makes three bills for every pair of names.
  var rng = random.new(seed)
  for a in names {
    for b in names {
      first = respelled(edit rng, a)
      second = respelled(edit rng, b)
      siblings = family_of([Child { ..ada([]), name: first }, Child { ..ben([]), name: second }])
      schemes =
        family_of([Child { ..ada([]), funded_hours: [grant(first, 6, 15), grant(second, 6, 15)] }])
      subsidies = Family {
        ..family_of([]),
        subsidies: [first, second].map(funder => Contribution { funder, up_to: 20 }),
      }

      if a == b {
        expect bill(oak_street(), siblings) fails :repeated_child(_)
        expect bill(oak_street(), schemes) fails :repeated_scheme("Ada", _)
        expect bill(oak_street(), subsidies) fails :repeated_subsidy(_)
      } else {
        expect bill(oak_street(), siblings).accounts.map(each => each.child) == [first, second]
        expect bill(oak_street(), schemes).total == 0
        expect bill(oak_street(), subsidies).total == 0
      }
    }
  }
}

test "every letter in Unicode is the same name as its capital and its small letter" {
  for code in 0..0x20000 {
    letter = Char.of(u32(code)) else continue
    for other in [unicode.upper_char(letter), unicode.lower_char(letter)] {
      if other != letter { expect key_of("{letter}") == key_of("{other}") }
    }
  }
}
