// The calendar. Time is counted in low tides since the pool was adopted, starting from 0.

pub const tides_a_season = 6
pub const tides_a_year = 4 * tides_a_season

// `moisture` is how much drying the star can bear in one low tide.
pub table Season | label: Str | moisture: Int {
  spring         | "Spring"   | 12
  summer         | "Summer"   | 10
  autumn         | "Autumn"   | 12
  winter         | "Winter"   | 13
}

pub fn season_of(tide: Size) -> Season { Season.all[tide % tides_a_year / tides_a_season] }

// Years and the tides of a season are both numbered from 1, as people count them.
pub fn year_of(tide: Size) -> Int { tide / tides_a_year + 1 }

pub fn tide_in_season(tide: Size) -> Int { tide % tides_a_season + 1 }

expect [0, 5, 6, 17, 18, 24].map(tide => season_of(tide).name).join(" ")
  == "spring spring summer autumn winter spring"

expect year_of(23) == 1 and year_of(24) == 2
expect tide_in_season(5) == 6 and tide_in_season(6) == 1
