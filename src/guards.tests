import ./sketches { sketch }

// The pages are in a row, and b and d are blocked.
fn passes(links: Str, order: List<Size>, ends: List<Size>) -> Bool {
  Guards.checked(sketch(5, "ab bc cd de {links}", blocked: "bd"), order, ends) is not none
}

const in_turn: List<Size> = [0, 1, 2, 3, 4]
const nested: List<Size> = [0, 5, 2, 5, 4]

test "true guards pass, whatever links lead out or are blocked" {
  expect passes(each("", "ea", "ec", "eb", "bd"), in_turn, nested)
}

test "a link that goes round either barrier is noticed" {
  expect not passes(each("ac", "ad", "ae", "be", "ce"), in_turn, nested)
}

test "a page that an allowed link leads to guards nothing" {
  expect not passes("", in_turn, [0, 5, 5, 5, 4])
  expect not passes("", in_turn, [5, 5, 2, 5, 4])
}

test "an order that leaves out or repeats a page, or ends outside itself, is refused" {
  expect not passes("", [0, 1, 2, 3], [0, 4, 2, 4])
  expect not passes("", [0, 1, 2, 3, 4, 4], [0, 6, 2, 6, 4, 5])
  expect not passes("", in_turn, [0, 6, 2, 5, 4]) and not passes("", in_turn, [0, 5])
}
