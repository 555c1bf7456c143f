// When the clocks go back, an hour comes round twice, and a time field reads it as the first.
import locale

// The two moments at which the device's clock shows the same time.
pub data Twice { first: Moment, second: Moment }

pub fn Twice.of(at: Moment) -> Twice? {
  summer = try locale.utc_offset(at - 24h)
  winter = try locale.utc_offset(at + 24h)
  on_the_clock = at + (try locale.utc_offset(at))
  (first, second) = (on_the_clock - summer, on_the_clock - winter)
  is_repeated =
    first < second and locale.utc_offset(first) == summer and locale.utc_offset(second) == winter
  if is_repeated { Twice { first, second } } else { none }
}

// Asks which time round a field's time was. It draws nothing for a time that comes just once.
pub view RepeatedHour(field: Str, at: Moment?, on.choose: Moment) {
  twice = Twice.of(at else return) else return

  <label>
    <input
      type="checkbox"
      checked={at == twice.second}
      on.change={on.choose(if checked { twice.second } else { twice.first })}
    />
    "“{field}” is after the clocks went back"
  </label>
}
