// How much a thing takes up, and how much a box can take.

pub table ThingSize | label: Str | spaces: Size {
  small             | "Small"    | 1
  medium            | "Medium"   | 3
  large             | "Large"    | 6
}

pub table BoxSize | label: Str   | spaces: Size? {
  small           | "Small"      | 12
  medium          | "Medium"     | 24
  large           | "Large"      | 36
  unmeasured      | "Unmeasured" | none
}

pub fn count_spaces(count: Int) -> Text { count.with_noun("space", "spaces") }
