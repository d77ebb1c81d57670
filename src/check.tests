import ./outcomes { problems_of, review_of }
import ./samples { baby_rose }

test "a real dance passes, by the places that its dancers know" {
  expect problems_of(baby_rose).is_empty()
  expect review_of(baby_rose).steps.map(step => "{step.after.beat} {step.after.lineup.picture()}")
    == [
      "16 L2 R2 / R1 L1",
      "24 R2 L1 / L2 R1",
      "32 R2 L1 / L2 R1",
      "48 L2 R1 / R2 L1",
      "56 L2 R2 / R1 L1",
      "64 L2 R2 / R1 L1",
    ]
}

test "circling three places and passing through only moves the couples on from the right sides" {
  calls = """
    neighbors balance and swing
    long lines forward and back
    robins allemande 1 1/2
    partners balance and swing
    circle left 3 places (6)
    pass through along
    balance the ring
    balance the ring
    """
  expect problems_of(calls).is_empty()
  expect problems_of(calls.replace("robins", "larks"))
    == ["ends L1 R1 / R2 L2, but new neighbors need L2 R2 / R1 L1"]
}

test "a proper dance to a short tune passes" {
  expect problems_of(
    "formation: proper\ntune: A 16, B 16\nright and left through\nright and left through\n"
      + "ones lead down and cast off"
  ).is_empty()
}

test "the right places aren't enough without the right beats" {
  expect problems_of(baby_rose.replace("left hand star", "")) == ["8 beats short"]
  expect problems_of("{baby_rose}\nbalance the ring") == ["4 beats over"]
  expect problems_of("{baby_rose}\ntune: A 63") == ["1 beat over"]
}

test "the right beats aren't enough without the right places" {
  expect problems_of(baby_rose.replace("robins chain", "right hand star"))
    == ["ends L2 R1 / R2 L1, but new neighbors need L2 R2 / R1 L1"]
}

test "couples who have changed ends but also sides aren't ready" {
  expect problems_of("tune: A 8\nhalf a hey")
    == ["ends R2 L2 / L1 R1, but new neighbors need L2 R2 / R1 L1"]
}

test "each wrong start is flagged at its line, though the beats and places come out right" {
  expect problems_of("tune: A 16, B 16\npartners swing\nrobins chain\nneighbors swing (16)") == [
    "line 2: partners swing needs partners on the same side",
    "line 3: robins chain needs robins on the right",
  ]
}

test "a line that can't be read stops a dance from passing" {
  expect problems_of("{baby_rose}\nbow") == [`line 7: there's no figure called "bow"`]
}

test "an empty dance doesn't pass" { expect problems_of("").size == 2 }
