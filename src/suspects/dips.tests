import ../helpers/chase { chase_frame, chase_night, chase_row, chase_version, redo_list }

test "a run of spoiled frames holds its shot back until it's rendered again" {
  var screen = chase_night(".........xxxx...........")
  expect chase_row(screen) == "■■■■■■■■■????■■■■■■■■■■■ 24/24 CHECK"
  text = screen.text()
  expect text.starts_with("0 of 1 shot")
  expect text.contains("suspect chase 10 beauty: e wrote 2 kB in 4s, not 40.0 MB in 10m")

  screen.log(chase_version(".".repeat(24)))
  expect chase_row(screen) == "■■■■■■■■■■■■■■■■■■■■■■■■ 24/24 ready"
}

test "a run of spoiled frames is found however long it is" {
  expect chase_row(chase_night(".xxxxxxxxxxxxxxxxxxxxxx."))
    == "■??????????????????????■ 24/24 CHECK"
}

test "a run of spoiled frames is found however many broken machines share it" {
  machines = "abcdefa" + each("xyzxyzxyzxyz", "wxyzwxyzwxyz") + "abcdef"
  expect chase_row(chase_night("......xxxxxxxxxxxx......", machines))
    == "■■■■■■????????????■■■■■■ 24/24 CHECK"
}

test "a run in a dip is suspect only if it's tiny and fast, or nearly blank" {
  expect chase_row(chase_night(".........LLLL..........."))
    == "■■■■■■■■■■■■■■■■■■■■■■■■ 24/24 ready"
  expect chase_row(chase_night(".........llll..........."))
    == "■■■■■■■■■????■■■■■■■■■■■ 24/24 CHECK"
  expect chase_row(chase_night(".........xsxx..........."))
    == "■■■■■■■■■?■??■■■■■■■■■■■ 24/24 CHECK"
  expect chase_row(chase_night(".........xbxx..........."))
    == "■■■■■■■■■????■■■■■■■■■■■ 24/24 CHECK"
}

test "a run that's nearly blank is suspect though it took its time, unless it begins the shot" {
  expect redo_list(chase_night(".........SSSSSSSS.......")) == "chase v1 beauty 10-17\n"
  expect chase_row(chase_night("SSSSSSSSSSSS............")).ends_with("24/24 ready")
}

test "a dip reaches over unfinished frames, and its suspects aren't used to estimate them" {
  screen = chase_night("........xxxx       .....")
  expect chase_row(screen) == "■■■■■■■■????□□□□□□□■■■■■ 17/24 CHECK"
  expect chase_frame(screen, 13).contains("About 10m, going by its neighbors")
}

test "a tiny run at the start or the end may be where an effect begins or ends" {
  expect chase_row(chase_night(each("xxxxxxxxxxxx............", "............xxxxxxxxxxxx")))
    == "■■■■■■■■■■■■■■■■■■■■■■■■ 24/24 ready"
}
