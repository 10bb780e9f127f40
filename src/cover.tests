import ./samples { cover_header, parse_cover }

fn shown(cover: Cover) -> List<Text> {
  cover.colleagues.map((duty, colleague) => {
    HearingRef { court, case, id } = duty.hearing
    "{court}|{case}|{id}|{duty.date}|{duty.attorney}|{colleague}"
  })
}

test "rows keep their order, and spaces around cells are ignored" {
  text = "court, case ,id,date,attorney, covered_by,note\r\n"
    + " federal , \"CR-7, part 2\" , 1 , 2099-03-04 , Ada , Bo ,\r\n\r\n"
    + "county,CV-1,1,2096-02-29,Bo,Ada,on leave"
  expect shown(parse_cover(text))
    == ["federal|CR-7, part 2|1|2099-03-04|Ada|Bo", "county|CV-1|1|2096-02-29|Bo|Ada"]
}

test "a faulty row gets the file refused" {
  (row, fault) = each(
    ("county, ,1,2099-03-04,Ada,Bo", Fault.blank_cell),
    ("county,CV-2,,2099-03-04,Ada,Bo", Fault.blank_cell),
    (",,,,,", Fault.blank_cell),
    ("county,CV-2,1,2099-02-29,Ada,Bo", Fault.impossible_date),
    ("county,CV-2,1,3/4/2099,Ada,Bo", Fault.impossible_date),
    ("family,CV-2,1,2099-03-04,Ada,Bo", Fault.unknown_court),
    ("county,CV-2,1,2099-03-04,Di,Bo", Fault.unknown_person),
    ("county,CV-2,1,2099-03-04,Ada,bo", Fault.unknown_person),
    ("county,CV-2,1,2099-03-04,Ada, Ada", Fault.covers_self),
    ("county, CV-1,1,2099-03-04,Ada,Bo", Fault.repeated),
  )
  refusal: Fault? = {
    _ = parse_cover("{cover_header}county,CV-1,1,2099-03-04,Ada,Bo\n{row}")
    none
  } catch BadRow(bad) {
    bad.fault
  }

  expect refusal == fault
}

test "rows that differ in more than covered_by are both kept" {
  row = each(
    "federal,CV-1,1,2099-03-04,Ada,Bo",
    "county,CV-2,1,2099-03-04,Ada,Bo",
    "county,CV-1,2,2099-03-04,Ada,Bo",
    "county,CV-1,1,2099-03-05,Ada,Bo",
    "county,CV-1,1,2099-03-04,Bo,Ada",
  )
  expect parse_cover("{cover_header}county,CV-1,1,2099-03-04,Ada,Bo\n{row}").colleagues.size == 2
}

test "only a file with the whole header is a table with no rows" {
  expect parse_cover(cover_header) == Cover {}
  expect parse_cover("\u{feff}{cover_header}") == Cover {}
  expect parse_cover(
    each("", "\n", "nonsense", "court,case,id,date,attorney\n", "{cover_header}county")
  ) fails _
}
