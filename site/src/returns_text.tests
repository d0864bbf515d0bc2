const ames_and_bell: List<Text> = ["Ames", "Bell"]

fn rows_of(text: Str, candidates: List<Text> = ames_and_bell) -> List<Row> {
  var problems = List<Problem>()
  rows = read_rows(text, candidates, edit problems)
  expect problems == []
  rows
}

fn problems_of(text: Str) -> List<Text> {
  var problems = List<Problem>()
  _ = read_rows(text, ames_and_bell, edit problems)
  problems.map(problem => "{problem.line}: {problem.reason}")
}

fn port_mail(line: Size) -> Row {
  Row { line, district: "Port", kind: :mail, area: none, totals: [2400, 4100], estimate: none }
}

test "cells are split by tabs or commas, in any order and case, with or without quotes" {
  for text in [
    "District,Type,Ames,Bell\nPort,Mail,2400,4100",
    "District\tType\tAmes\tBell\r\nPort\tMail\t2,400\t4,100\r\n",
    "bell,AMES,type,district\n\"4,100\",\"2,400\",MAIL, Port",
    "\u{feff} \"District\" , Type,Ames ,Bell\n \" Port \" ,mail\u{a0}, \"2,400\" ,4100",
    "Area\tDistrict\tLowest\tHighest\tType\tAmes\tBell\n\t\"Port\"\t\t\t\"Mail\"\t2400\t4100",
    "District\tType\tAmes\tBell\tLowest\tHighest\nPort\tMail\t2400\t\"4,100\"\t\t",
  ] {
    expect rows_of(text) == [port_mail(2)]
  }
}

test "blank lines are ignored, but they count in the line numbers" {
  expect rows_of("\n \t\nDistrict,Type,Ames,Bell\n\n,,,\nPort,Mail,2400,4100\n\n") == [port_mail(6)]
  expect rows_of("").is_empty() and rows_of("District,Type,Ames,Bell").is_empty()
}

test "a row may give an area and estimates" {
  expect rows_of("District,Area,Type,Ames,Bell,Lowest,Highest\nPort,city,Mail,2400,4100,5,5")
    == [Row { ..port_mail(2), area: :city, estimate: Estimate { low: 5, high: 5 } }]
}

test "a name may have a comma or a quote in it, or be the same as a heading" {
  names: List<Text> = ["Ames, Jr.", `Bo "B" Bell`]
  for heading in [`"Ames, Jr.",Bo "B" Bell`, `"Ames, Jr.","Bo ""B"" Bell"`] {
    expect rows_of("District,Type,{heading}\nPort,Mail,2400,4100", candidates: names)
      == [port_mail(2)]
  }

  expect rows_of("District,Type,Area,Type\nPort,Mail,2400,4100", candidates: ["Area", "Type"])
    == [port_mail(2)]
}

test "each heading that's missing, unknown or repeated is a problem, and the rows are still checked" {
  expect problems_of("\nDistrict,Ames,Cruz,AMES,\nPort,x,1,1,") == [
    `2: The heading "Cruz" is unknown.`,
    `2: The heading "AMES" is repeated.`,
    `2: The heading "" is unknown.`,
    `2: The heading "Type" is missing.`,
    `2: The heading "Bell" is missing.`,
    `3: Ames's total, "x", isn't a whole number from 0 to 999,999,999.`,
  ]
}

test "every problem in every row is listed" {
  text = """
    District,Type,Ames,Bell,Area,Lowest,Highest
    Port,Mail,2400,,,,
    Port,Mail,2400,12.5,,,
    Port,Mail,2,400,4,100,,,
    Port
    "Port,Mail,1,1,,,
    ,,1,1,,,
    Port,Post,1,1,Town,,
    Port,Mail,1,1,,5,
    Port,Mail,1,1,,,-5
    Port,Mail,1,1,,6,5
    """

  expect problems_of(text) == [
    "2: Bell's total is blank.",
    `3: Bell's total, "12.5", isn't a whole number from 0 to 999,999,999.`,
    "4: This line has 9 cells, and the heading line has 7.",
    "5: This line has 1 cell, and the heading line has 7.",
    "6: A double quote is out of place, or isn't closed.",
    "7: The District is blank.",
    "7: The Type is blank.",
    `8: The Type "Post" isn't one of Election day, Early, Mail, Provisional.`,
    `8: The Area "Town" isn't one of City, Suburb, Rural.`,
    "9: Give both Lowest and Highest, or neither.",
    "10: Give both Lowest and Highest, or neither.",
    `10: Highest, "-5", isn't a whole number from 0 to 999,999,999.`,
    "11: The lowest estimate can't be above the highest.",
  ]
}

test "no text makes the reader panic" (text: Text) {
  for top in ["", "District,Type,Ames,Bell\n", "District\tType\tAmes\tBell\nPort\tMail\t"] {
    expect problems_of(top + text).all(problem => not problem.starts_with("0"))
  }
}
