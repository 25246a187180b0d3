import ./sheet { Problem }

const header = "scale,question,key,difficulty,sharpness\n"

fn bank_of(text: Str, notation: Notation = Notation {}) -> Bank {
  Bank.read(text, input.read_key("question,answer\nq1,A\nq2,б\nq3,Co\n", notation), notation)
}

// Returns why a bank with these rows is refused, or nothing if it isn't.
fn refusal(rows: Str, notation: Notation = Notation {}) -> Text {
  _ = bank_of("{header}{rows}", notation) catch problem { return problem.message }
  ""
}

test "a header alone is an empty bank, but an empty file isn't" {
  expect bank_of(header) == Bank.empty()
  expect bank_of("") fails Problem { .. }
  expect bank_of("scale,question,difficulty,sharpness\n") fails Problem {
    message: "the header has no \"key\" column",
  }
}

test "a bank is read by the key's CSV rules, and its cells are kept as written" {
  bank =
    bank_of("\u{feff}Key; QUESTION ;note;sharpness;difficulty;scale\r\n a ;q1;x;2.50;-.5;03\r\n")
  entry = Entry {
    scale: 3,
    difficulty: -0.5,
    sharpness: 2.5,
    cells: ["03", "q1", "a", "-.5", "2.50"],
  }

  expect bank.entries.size == 1 and bank.entries.get("q1") == entry
  expect entry.curve() == Curve { sharpness: 2.5, intercept: 1.25 }
}

test "a bank is refused for an empty cell or a repeated question" {
  expect refusal(",q1,A,0,1") == "line 2: the scale of question q1 is empty"
  expect refusal("1, ,A,0,1") == "line 2: the question is empty"
  expect refusal("1,old,,0,1") == "line 2: the key of question old is empty"
  expect refusal("1,q1,A,,1") == "line 2: the difficulty of question q1 is empty"
  expect refusal("1,q1,A,0,") == "line 2: the sharpness of question q1 is empty"
  expect refusal("1,old,A,0,1\n2,old,A,0,1") == "line 3: question old is in the bank twice"
}

test "a scale has to be a positive whole number" {
  expect refusal("{each("0", "-1", "1.5", "x", "9223372036854775808")},q1,A,0,1")
    == "line 2: the scale of question q1 isn't a positive whole number below 2^63"
}

test "a banked difficulty and sharpness have to be within the limits" {
  expect refusal("1,q1,A,{each("-20", "20")},{each("0.1", "20")}") == ""
  expect refusal("1,q1,A,{each("-20.0001", "20.0001", "nan", "x")},1")
    == "line 2: the difficulty of question q1 isn't a number from -20 to 20"
  expect refusal("1,q1,A,0,{each("0.0999", "20.0001", "-1", "inf")}")
    == "line 2: the sharpness of question q1 isn't a number from 0.1 to 20"
}

test "a key has to match the key file's as an answer would, if the question is there" {
  expect refusal("1,q1,a,0,1\n1,q2,Б,0,1\n1,q3,Co,0,1\n1,old,Z,0,1") == ""
  expect refusal("1,q3,CO,0,1") == "line 2: the key of question q3 is CO, but the key file has Co"
  expect refusal("1,q2,б,0,1\n1,q1,a,0,1", Notation { exact_case: true })
    == "line 3: the key of question q1 is a, but the key file has A"
}
