import ./course

const header = "bib,name,gender,age,wave,team\n"

fn two_waves() -> Course {
  course.parse("checkpoint start 0\ncheckpoint finish 5000\nwave A 8:00:00\nwave B 8:10:00")
}

test "entries are put in order of bib, whatever the order of the rows and columns" {
  entries = parse(
    "team,shirt,bib,name,gender,age,wave\r\n Owls ,L,12,\"Ng, Zoë\",f,34,B\r\n,S,3,Al,M,,A\r\n",
    two_waves(),
  )
  expect entries.all == [
    Entry { bib: 3, name: "Al", gender: :male, age: none, wave: 0, team: none },
    Entry { bib: 12, name: "Ng, Zoë", gender: :female, age: 34, wave: 1, team: "Owls" },
  ]
  expect [-1, 0, 3, 4, 12, 13].map(bib => entries.find(bib)) == [none, none, 0, none, 1, none]
}

test "an entry list can have nobody on it" { expect parse(header, two_waves()).find(0) is none }

fn refusal(text: Str) -> Text {
  _ = parse(text, two_waves()) catch e { return "{e.line else 0}: {e.message}" }
  "accepted"
}

test refusal {
  ""                                      => "0: there's no 'bib' column"
  "bib,name,gender,age,wave\n"            => "0: there's no 'team' column"
  "{header}1,Al,M,30,A,\n01,Bo,F,30,A,\n" => "3: bib 1 is entered twice"
  "{header}x,Al,M,30,A,\n"                => "2: a bib must be a whole number from 0 to 9999999, not 'x'"
  "{header}1,Al,Q,30,A,\n"                => "2: the gender must be F, M or X, not 'Q'"
  "{header}1,Al,M,1990,A,\n"              => "2: an age must be a whole number from 0 to 150, not '1990'"
  "{header}1,Al,M,30,C,\n"                => "2: the course has no wave called 'C'"
}

expect refusal("{header}1,Al,M,30,A,\n2,Bo\n").starts_with("3: ")
