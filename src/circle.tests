// Writes each seat's cup as its owner's letter, which is a capital if the cup is upright.
fn Circle.letters(self) -> Text {
  @cups
    .map(cup => {
      alphabet = if cup.is_upright { "ABCDEF" } else { "abcdef" }
      "{Char(alphabet[cup.owner])}"
    })
    .join("")
}

fn from_home(move: Move) -> Text { Circle.home().after(move).letters() }

test "the whole circle claps, flips or passes to the right" {
  expect from_home(Move { step: :clap }) == "ABCDEF"
  expect from_home(Move { step: :flip }) == "abcdef"
  expect from_home(Move { step: :pass }) == "FABCDE"
}

test "a trick flips one's own cup, or trades it for the one on the left" {
  expect from_home(Move { step: :clap, seat: 2, trick: :flip }) == "ABcDEF"
  expect from_home(Move { step: :clap, seat: 2, trick: :swap }) == "ACBDEF"
  expect from_home(Move { step: :clap, seat: 0, trick: :swap }) == "FBCDEA"
}

test "a trick comes before the step" {
  expect from_home(Move { step: :pass, trick: :flip }) == "FaBCDE"
  expect from_home(Move { step: :pass, trick: :swap }) == "AFBCDE"
  expect from_home(Move { step: :flip, trick: :flip }) == "Abcdef"
}

test "rewinding undoes the last move first" {
  moves = [Move { step: :clap, seat: 2, trick: :flip }, Move { step: :pass }]
  expect Circle.home().rewound(moves).letters() == "BCdEFA"
}
