// What each calendar's fields do in each month.

fn pattern(calendar: Calendar) -> Text {
  var letters = ""
  for month in 0..12 {
    stage = calendar.stage(month)
    letters.add(if stage is :fallow { "." } else { stage.name[..1] })
  }

  letters
}

expect pattern(:early) == "fghr..fghr.."
expect pattern(:middle) == ".fghr..fghr."
expect pattern(:late) == "..fghr..fghr"
expect pattern(:rains) == "fghrfghr...."
expect pattern(:nonstop) == "fghrfghrfghr"

test "crops count as planted once they've flooded, and as reaped once they've been ripe" {
  (calendar, months) = (each(Calendar.all), each(0..13))
  played = pattern(calendar).first_bytes(months)
  expect calendar.planted_within(months) == played.count("f")
  expect calendar.reaped_within(months) == played.count("r")
}
