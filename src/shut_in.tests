import ./circuit { parse }

const block = "1,2,3;4,5,6;7,8,9"

test "a part is shut in only if it is at every turn" {
  (pattern, nets, is_reported) = each(
    (block, "X K.5 J.1", true),
    (block, "X K.5 K.1", true),
    // A pin on an edge, in a single row or beside one of its own net gets out at some turn.
    (block, "X K.2 J.1", false),
    ("1,2,3", "X K.2 J.1", false),
    (block, "X K.5 K.4 J.1", false),
    // It needn't be the same pin at each turn.
    (block, "X K.2 J.1\nnet Y K.4 J.2", true),
    // The pins in the way may be spare or in other nets, and at any distance.
    (".,.,1,.,.;.,.,.,.,.;2,.,3,.,4;.,.,5,.,.", "X K.3 J.1\nnet Y K.1 K.2 J.2", true),
    // A net that's all between the nearest two has nothing to reach.
    ("1,2,3,4;5,6,7,8;9,10,11,12", "X K.6 K.7", false),
    ("1,2,3,4;5,6,7,8;9,10,11,12", "X K.6 K.7 J.1", true),
    (".,1,.,.,.;2,3,4,5,6;.,7,.,.,.", "X K.3 K.5", true),
  )
  circuit = parse("part J header pins=2\npart K custom pins={pattern}\nnet {nets}")
  expect is_always_shut_in(circuit.parts, 1) == is_reported
  expect not is_always_shut_in(circuit.parts, 0)
}
