fn pattern(calendar: Calendar) -> Text {
  var letters = ""
  for month in 0..12 {
    stage = calendar.stage(month)
    letters.add(if stage is :fallow { "." } else { stage.name[..1] })
  }

  letters
}

expect pattern(:early) == "fghr..fghr.."
expect pattern(:middle) == ".fghr..fghr."
expect pattern(:late) == "..fghr..fghr"
expect pattern(:rains) == "fghrfghr...."
expect pattern(:nonstop) == "fghrfghrfghr"
