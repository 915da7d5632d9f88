import ./wind { Wind }

fn places(wind: Wind) -> List<Int> { wind.band().map(player => place_of(player, wind.band())) }

expect places(:breeze) == [10, 37, 63, 90]
expect places(:gust) == [10, 26, 42, 58, 74, 90]
expect places(:squall) == [10, 21, 33, 44, 56, 67, 79, 90]
expect places(:gale) == [10, 19, 28, 37, 46, 54, 63, 72, 81, 90]
expect Wind.all.all(wind => place_of(none, wind.band()) == 50)
