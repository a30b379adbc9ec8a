test "every duration in a day reads back as its minutes" {
  for minutes in 0..=1440 {
    words = duration(minutes).words().list()
    parts = words.chunks(2).map(pair => {
      number = pair[0].to_int() else panic("each part begins with a number")
      if pair[1] == "h" { number * 60 } else { number }
    })

    expect parts.sum() == minutes
  }
}

test "every time of day reads back as its minute" {
  for hour in 0..24 {
    for minute in 0..60 {
      expect time_of_day(hour * 60 + minute) == "{hour}:{minute / 10}{minute % 10}"
    }
  }
}

test "every size that a panel can have reads back to the centimeter" {
  for width in 50..=250 by 50 {
    for height in 150..=240 {
      [first, "×", second, "m"] = by(width, height).words().list() else panic("that's no size")
      expect [first, second].map(word => ((word.to_float() else 0.0) * 100.0).round())
        == [F64(width), F64(height)]
    }
  }
}
