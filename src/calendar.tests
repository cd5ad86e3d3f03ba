// The day that a lesson counts toward, in zones other than UTC.
import server/scenarios
import ./scene { add_school, column, publish, refused_for, try_publish }

with scenarios

test "a day's limit goes by the school's calendar" {
  scene.with_server_in("Pacific/Auckland", () => {
    // These are 09:00 and 14:00 on the 3rd there, and then its last minute and the next.
    _ = (add_school(), publish(1, "02T20:00"), publish(1, "03T01:00"))
    expect refused_for(try_publish(1, "03T10:59")) == ["over_daily_limit"]
    expect try_publish(1, "03T11:00").text_at("day") == "2027-03-04"
  })
}

test "a day on which the clocks go back counts as one, for all of its 25 hours" {
  scene.with_server_in("Europe/London", () => {
    _ = add_school()
    expect try_publish(1, "2027-10-30T23:00:00Z", 60).text_at("day") == "2027-10-31"
    expect try_publish(1, "2027-10-31T23:59:00Z", 61).text_at("error")
      == "Teacher 1 would teach 121 minutes on 2027-10-31, over their limit of 120."
    expect try_publish(1, "2027-11-01T00:00:00Z", 61).status() == 201
  })
}

test "the first and last starts are checked like any other, in any time zone" {
  scene.with_server_in(each("Pacific/Kiritimati", "Pacific/Pago_Pago"), () => {
    _ = add_school()
    for starts_at in ["1970-01-01T00:00:00Z", "9998-12-31T23:59:00Z"] {
      expect try_publish(1, starts_at, 120).status() == 201
      expect column(try_publish(1, starts_at, 1), "reasons", "kind")
        == ["double_booked", "double_booked", "double_booked", "over_daily_limit"]
    }
  })
}
