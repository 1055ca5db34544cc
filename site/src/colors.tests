// Names for the colors that the tests look for in the page's picture.
import test_tabs { TestColor }

pub fn is_white(seen: TestColor) -> Bool { min(seen.r, min(seen.g, seen.b)) > 215 }

pub fn is_shaded_snow(seen: TestColor) -> Bool { 150 < seen.r < 210 and seen.b > seen.r + 25 }

pub fn is_green(seen: TestColor) -> Bool { seen.g > seen.r + 15 and seen.g > seen.b + 10 }

pub fn is_leafy(seen: TestColor) -> Bool { seen.r + 15 < seen.g < 150 and seen.g > seen.b }

pub fn is_warm(seen: TestColor) -> Bool { seen.r > seen.b + 70 }

pub fn is_lemon(seen: TestColor) -> Bool { min(seen.r, seen.g) > seen.b + 80 }

pub fn is_stony(seen: TestColor) -> Bool { 60 < seen.g < 180 and (seen.r - seen.b).abs() < 35 }

pub fn is_sky_blue(seen: TestColor) -> Bool { seen.b > seen.r + 80 and seen.g > seen.r + 40 }

pub fn is_red(seen: TestColor) -> Bool { seen.r > seen.g + 90 and seen.r > seen.b + 90 }

pub fn is_pink(seen: TestColor) -> Bool { seen.r > seen.g + 80 and seen.r > seen.b > seen.g }

pub fn is_watery(seen: TestColor) -> Bool { seen.b > seen.r + 15 and seen.g > seen.r + 15 }

pub fn is_violet(seen: TestColor) -> Bool { seen.b > seen.g + 60 and seen.r > seen.g + 15 }

pub fn is_gold(seen: TestColor) -> Bool { seen.r > 245 and 190 < seen.g < 210 and seen.b < 80 }

pub fn is_dark(seen: TestColor) -> Bool { max(seen.r, max(seen.g, seen.b)) < 100 }

pub fn is_navy(seen: TestColor) -> Bool { seen.r < 60 and seen.b > seen.g + 60 }

pub fn is_dusky(seen: TestColor) -> Bool { 100 < seen.r < 160 and seen.b > seen.r + 40 }

pub fn is_snowy(seen: TestColor) -> Bool { 170 < seen.r <= seen.b + 5 }

pub fn is_brown(seen: TestColor) -> Bool { seen.b + 8 < seen.r < 200 and seen.g < seen.r }
