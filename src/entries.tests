import random
import ./course

const header = "bib,name,gender,age,wave,team\n"

fn two_waves() -> Course {
  course.parse("checkpoint start 0\ncheckpoint finish 5000\nwave A 8:00:00\nwave B 8:10:00")
}

fn shown(entries: Entries) -> List<Text> {
  List.filled_by(entries.all.size, runner => {
    entry = entries.at(runner)
    age = entry.age().map(years => "{years}") else ""
    "{entry.bib()}|{entries.name(runner)}|{entry.gender.letter}|{age}|{entry.wave}|{entries.team(runner)}"
  })
}

test "entries are put in order of bib, whatever the order of the rows and columns" {
  entries = parse(
    "team,shirt,bib,name,gender,age,wave\r\n Owls ,L,12,\"Ng, Zoë\",f,34,B\r\n,S,3,Al,M,,A\r\n",
    two_waves(),
  )
  expect shown(entries) == ["3|Al|M||0|", "12|Ng, Zoë|F|34|1|Owls"]
  expect [-1, 0, 3, 4, 12, 13].map(bib => entries.find(bib)) == [none, none, 0, none, 1, none]
}

test "an entry list can have nobody on it" { expect parse(header, two_waves()).find(0) is none }

fn refusal(text: Str) -> Text {
  _ = parse(text, two_waves()) catch e { return "{e.line else 0}: {e.message}" }
  "accepted"
}

test refusal {
  ""                                      => "0: there's no 'bib' column"
  "bib,name,gender,age,wave\n"            => "0: there's no 'team' column"
  "{header}1,Al,M,30,A,\n01,Bo,F,30,A,\n" => "3: bib 1 is entered twice"
  "{header}x,Al,M,30,A,\n"                => "2: a bib must be a whole number from 0 to 9999999, not 'x'"
  "{header}1,Al,Q,30,A,\n"                => "2: the gender must be F, M or X, not 'Q'"
  "{header}1,Al,M,1990,A,\n"              => "2: an age must be a whole number from 0 to 150, not '1990'"
  "{header}1,Al,M,30,C,\n"                => "2: the course has no wave called 'C'"
}

expect refusal("{header}1,Al,M,30,A,\n2,Bo\n").starts_with("3: ")

fn quickly(text: Str, piece_size: Size) -> List<Text>? {
  shown(try parse_quickly(:in_memory(copy text.bytes), two_waves(), piece_size))
}

test "a usual list is read quickly, in pieces of any size" {
  long = "y".repeat(300)
  text = "\u{feff}{header}70,{long},x,0,B,\"A, B\"\r\n\n 8 , Al ,M,,A,{long}\n9,,F,150,A,"
  expect quickly(text, each(1, 7, 64, 1000))
    == ["8|Al|M||0|{long}", "9||F|150|0|", "70|{long}|X|0|1|A, B"]
}

// The first byte of U+00A0 is also £'s, and its second is also à's.
table TeamPart | text: Str {
  no_break     | "\u{a0}"
  space        | " "
  tab          | "\t"
  word         | "Owls"
  pound        | "£"
  grave        | "à"
  formula      | "="
}

test "a no-break space is an ordinary one in a team's name, and nowhere else" (
  parts: List<TeamPart>,
) {
  (pasted, quote) = (parts.map(part => part.text).join(""), each("", "\""))
  team = pasted.replace("\u{a0}", " ").trim()
  text = "{header}1,A\u{a0}l,M,,A,{quote}{pasted}{quote}\n"
  quick = parse_quickly(:in_memory(copy text.bytes), two_waves()) else panic("it's a usual list")
  for entered in [quick, parse(text, two_waves())] {
    expect shown(entered) == ["1|A\u{a0}l|M||0|{team}"]
    expect entered.at(0).has_team == (team != "")
  }
}

const damage: List<Text> = [
  ",",
  "\"",
  "\"\"",
  "\r",
  "\n",
  "\r\n",
  " ",
  "1",
  "x",
  "\u{feff}",
  "name,",
]

test "whatever is read quickly is valid, and is what the full reader gives" (seed: u32) {
  var rng = random.new(seed), text: Text = header
  for bib in 0..rng.below(6) {
    name = "n".repeat(rng.below(70))
    text.add(if rng.chance(0.3) { "{bib},\"{name}\",F,3,A,T\n" } else { "{bib},{name},M,,B,\n" })
  }

  for _ in 0..rng.below(3) {
    at = rng.below(text.size + 1)
    if text.is_boundary(at) { text.insert(at, damage[rng.below(damage.size)]) }
  }

  if quickly(text, 1 + rng.below(100)) is some(rows) {
    expect rows == shown(parse(text, two_waves()))
  }
}

test "exactly the entered bibs are found, with or without gaps between them" {
  bibs = each<List<Int>>([0], [63, 64, 65], [63, 65], [65_536, 65_535, 2], [9_999_999, 9_999_998])
  entries = parse(header + bibs.map(bib => "{bib},,F,,A,\n").join(""), two_waves())
  for bib in bibs.flat_map(near => [near - 1, near, near + 1].list()) {
    expect entries.find(bib) == bibs.sorted().find(bib)
  }
}

test "a name can be more than 4 GB into the list's texts" {
  packed = name_and_bib(5 << 30, key.max_bib)
  entry = Entry { name_and_bib: packed, wave: 0, years: 0, gender: :other, has_team: false }
  expect (entry.name_at(), entry.bib()) == (5 << 30, key.max_bib)
}

test "waves whose names are long, or alike, are told apart" {
  names: List<Text> = ["A", "AA", "Elite", "Elite-1", "Elite-10", "Elite-11", "Wheelchairs"]
  race = course.parse(
    "checkpoint start 0\ncheckpoint finish 1\n"
      + names.map(name => "wave {name} 8:00:00\n").join("")
  )
  text = header + List.filled_by(names.size, bib => "{bib},,F,,{names[bib]},\n").join("")
  quick = parse_quickly(:in_memory(copy text.bytes), race) else panic("it's a usual list")
  for entered in [quick, parse(text, race)] {
    expect entered.all.map(entry => race.wave(entry.wave).name) == names
  }
}
