import ./samples { demo_records, demo_rules }
import ./status { Refusal, assess }

test "a freelancer can't be listed twice, however the id is typed" {
  var given = demo_records()
  given.freelancers[1].id = each("F1", " f1")
  expect assess(given, demo_rules()) fails Refusal { reason: :listed_twice, .. }
}

test "an invisible character is ignored anywhere in an id, along with case, spaces and accents' forms" {
  hidden = each(
    '\u{ad}',
    '\u{200b}',
    '\u{200c}',
    '\u{200d}',
    '\u{200e}',
    '\u{200f}',
    '\u{2060}',
    '\u{feff}',
  )
  var typed = " le\u{302} ".char_list(), given = demo_records()
  typed.insert(each(0..=5), hidden)
  given.freelancers[0].id = "L\u{ca}"
  given.freelancers[1].id = Text.from_chars(typed)
  expect assess(given, demo_rules()) fails Refusal { reason: :listed_twice, .. }
}

test "any other character inside an id makes it another" {
  other = each('\u{ac}', '\u{ae}', '\u{200a}', '\u{2010}', '\u{205f}', '\u{2061}', ' ')
  var given = demo_records()
  given.freelancers[1].id = "F{other}1"
  expect assess(given, demo_rules()).size == 3
}
