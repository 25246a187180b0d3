import ./bank { Bank, Difficulty, ScaleNumber, Sharpness }
import ./curve { Curve }
import ./handmade
import ./input { Notation }
import ./synthetic { TrueQuestion, even_pool, one_version, results_of }

fn exported(contents: Contents) -> Text {
  text(contents, handmade.results(), View { max_error: 0.7 }).trim_end()
}

expect exported(:abilities) == """
  scale,student,version,right,shown,ability,error,low,high
  1,ann,X,2,3,1.00,0.50,0.02,1.98
  1,-bo,Y,0,2,-2.00,0.25,-2.49,-1.51
  1,cy,X,1,1,0.10,1.00,-1.86,2.06
  """

expect exported(:questions) == """
  scale,question,key,right,shown,difficulty,sharpness
  1,q1,A,2,3,-1.50,0.20
  1,q2,B,0,2,,-0.70
  1,q3,C,1,1,0.50,4.00
  """

expect exported(:versions) == """
  scale,version,students,mean,spread,link_error
  1,X,2,0.31,0.92,0.00
  1,Y,1,-0.62,1.13,0.17
  """

// In the next two, the csv library quotes each row that has a cell which begins as a formula does.
expect exported(:suspects) == """
  scale,question,key,concern,rival,sharpness
  "1","q2","B","likely wrong key","'=1","-0.70"
  1,q1,A,flat,,0.20
  """

expect exported(:options) == """
  scale,question,option,role,chosen,percent_of_all,percent_of_strong,mean_ability
  1,q1,A,key,15,75,100,0.40
  1,q1,B,wrong,5,25,0,0.20
  "1","q2","B","key","6","30","0","-1.00"
  "1","q2","(blank)","wrong","2","10","0","-0.50"
  "1","q2","'=1","wrong","12","60","100","1.50"
  1,q3,C,key,3,100,100,0.70
  """

// These were worked out apart from the program. Everyone saw q1, and one student in three saw q3.
expect exported(:levels) == """
  scale,ability,quiz_error,pool_error,measured
  1,-3.00,1.00,1.00,poor: pool
  1,-2.50,1.00,1.00,poor: pool
  1,-2.00,0.99,0.99,poor: pool
  1,-1.50,0.99,0.99,poor: pool
  1,-1.00,0.99,0.98,poor: pool
  1,-0.50,0.95,0.88,poor: pool
  1,0.00,0.80,0.61,poor: quiz
  1,0.50,0.65,0.45,ok
  1,1.00,0.80,0.61,poor: quiz
  1,1.50,0.95,0.88,poor: pool
  1,2.00,0.99,0.98,poor: pool
  1,2.50,0.99,0.99,poor: pool
  1,3.00,1.00,1.00,poor: pool
  """

test "each scale's rows have its number, under one header" {
  var results = handmade.results()
  results.scales.push(results.scales[0])
  results.scales[1].placement.number = 2
  expect text(:versions, results, View { max_error: 0.5 }).lines().map(line => line[..3]).join(" ")
    == "sca 1,X 1,Y 2,X 2,Y"
}

expect exported(:bank) == "scale,question,key,difficulty,sharpness"

test "a question is only banked if its numbers are within the limits" {
  (difficulty, sharpness, row) = each(
    (20.0, 0.1, "1,q0,A,20.0000,0.1000"),
    (-20.0, 20.0, "1,q0,A,-20.0000,20.0000"),
    (20.001, 1.0, ""),
    (-20.001, 1.0, ""),
    (0.0, 0.099, ""),
    (0.0, 20.001, ""),
  )

  // Everyone gets it right, so it's never called flat.
  book = one_version([TrueQuestion { sharpness, difficulty, wrong: "A" }], 50).book
  var results = results_of(book)
  results.scales[0].fit.curves[0] = Curve { sharpness, intercept: -sharpness * difficulty }
  expect text(:bank, results, View { max_error: 0.5 }).lines()[1..].join("\n") == row
}

data BankRow {
  scale: ScaleNumber,
  name: Text,
  key: Text,
  difficulty: Difficulty,
  sharpness: Sharpness,
}

test "a bank is carried through term after term, whatever its cells hold" (rows: List<BankRow>) {
  var writer = csv.Writer.for_programs(',')
  writer.write_row(["scale", "question", "key", "difficulty", "sharpness"])
  writer.write_row(["1", "q0", "a", "-1e0", ".8"])
  for i, row in rows {
    (name, key) = ("={i};|\t{row.name}", "\"{row.key}")
    writer.write_row(["{row.scale}", name, key, "{row.difficulty}", "{row.sharpness}"])
  }

  var carried = Bank.read(writer.take_text(), Map(), Notation {})
  for question_count in [3, 4] {
    book = one_version(even_pool(question_count, -1.0, 0.0), 200).book
    saved = text(:bank, results_of(book, carried), View { max_error: 0.5 })
    next = Bank.read(saved, Map(), Notation {})
    expect next.entries.size > carried.entries.size
    expect next.entries.entry_list()[..carried.entries.size] == carried.entries.entry_list()
    carried = next
  }
}
