test "a row gives the time in both directions" {
  travel = parse("from,to,minutes,note\r\nMain, Annex ,20,on foot\r\n,,,\r\nAnnex,Main,20,\r\n")
  expect travel.time_between("Main", "Annex") == 20m
  expect travel.time_between("Annex", "Main") == 20m
  expect travel.time_between("Main", "Federal") is none
}

test "there's no travel within a building, even one that isn't listed" {
  expect parse("from,to,minutes\n").time_between("Main", "Main") == 0s
}

test "a table that contradicts itself is refused" {
  rows = each("Main,Annex,20\nAnnex,Main,25", "Main,Annex,20\nMain,Annex,0", "Main,Main,5")
  expect parse("from,to,minutes\n{rows}") fails Contradiction { .. }
}

test "a bad cell is refused" {
  row = each("Main,Annex,-1", "Main,Annex,soon", "Main,Annex,", " ,Annex,5")
  expect parse("from,to,minutes\n{row}") fails csv.RecordError { line: 2, .. }
}

test "an emptied file isn't taken for a table with no rows" { expect parse("") fails _ }
