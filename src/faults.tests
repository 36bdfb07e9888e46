import ./testing/samples { county_limits, site_with }

fn place_faults(kind: Str, fields: Str) -> List<Fault> {
  of_place(site_with("{kind} it {fields}").places[2], county_limits())
}

fn link(kind: Str, fields: Str) -> Link { site_with("{kind} it lot hall {fields}").links[0] }

fn link_faults(kind: Str, fields: Str) -> List<Fault> {
  of_link(link(kind, fields), county_limits())
}

fn steep(measure: Measure, actual: Str, limit: Str) -> Fault {
  parse = (slope.parse_slope(actual), slope.parse_slope(limit))
  (some(actual_slope), some(limit_slope)) = parse else panic("those are slopes")
  :too_steep(measure, actual_slope, limit_slope)
}

test "everything that's right at its limits passes" {
  expect place_faults("parking", "width=2440 aisle=1525 slope=1:48") == []
  expect place_faults("landing", "width=915 length=1525 slope=1:48") == []
  expect place_faults("room", "width=1525 length=1525 slope=1:48") == []
  expect place_faults("junction", "") == []
  expect link_faults("path", "width=915 rise=100 run=2000 cross_slope=1:48") == []
  expect link_faults("ramp", "width=915 rise=760 run=9120 cross_slope=1:48") == []
  expect link_faults("door", "width=815 threshold=13 voting_day=unlocked") == []
}

test "everything that's just past its limits is named" {
  expect place_faults("parking", "width=2439 aisle=1524 slope=10:479") == [
    :too_small(:width, 2439, 2440),
    :too_small(:aisle, 1524, 1525),
    steep(:slope, "10:479", "1:48"),
  ]
  expect place_faults("landing", "width=914 length=1524 slope=1:47") == [
    :too_small(:width, 914, 915),
    :too_small(:length, 1524, 1525),
    steep(:slope, "1:47", "1:48"),
  ]
  expect place_faults("room", "width=1524 length=1525 slope=0:1")
    == [:too_small(:width, 1524, 1525)]
  expect link_faults("path", "width=914 rise=100 run=1999 cross_slope=1:47") == [
    :too_small(:width, 914, 915),
    steep(:slope, "100:1999", "1:20"),
    steep(:cross_slope, "1:47", "1:48"),
  ]
  expect link_faults("ramp", "width=915 rise=761 run=9131 cross_slope=0:1")
    == [steep(:slope, "761:9131", "1:12"), :too_high(:rise, 761, 760)]
  expect link_faults("door", "width=814 threshold=14 voting_day=locked")
    == [:too_small(:width, 814, 815), :too_high(:threshold, 14, 13), :locked]
}

test "every missing measurement is named" {
  expect place_faults("parking", "")
    == [:unmeasured(:width), :unmeasured(:aisle), :unmeasured(:slope)]
  expect place_faults(each("landing", "room"), "")
    == [:unmeasured(:width), :unmeasured(:length), :unmeasured(:slope)]
  expect link_faults(each("path", "ramp"), "")
    == [:unmeasured(:width), :unmeasured(:rise), :unmeasured(:run), :unmeasured(:cross_slope)]
  expect link_faults("path", "width=915 rise=0 cross_slope=0:1") == [:unmeasured(:run)]
  expect link_faults("path", "width=915 run=900 cross_slope=0:1") == [:unmeasured(:rise)]
  expect link_faults("door", "") == [:unmeasured(:width), :unmeasured(:threshold), :lock_unknown]
}

test "a slope is judged as it's written, whatever its rise was rounded to" {
  fine = "width=915 cross_slope=0%"
  expect link_faults("ramp", "{fine} slope={each("1:12", "8.33%")} run={each(1, 1001, 9119)}") == []
  expect link_faults("ramp", "{fine} slope=8.34% run={each(1, 12, 1200)}")
    == [steep(:slope, "8.34%", "1:12")]
}

test "a slope with no run lacks only that, and is still judged" {
  fine = "width=915 cross_slope=0%"
  expect link_faults("path", "{fine} slope={each("0%", "5%")}") == [:unmeasured(:run)]
  expect link_faults("path", "{fine} slope=5.01%")
    == [:unmeasured(:run), steep(:slope, "5.01%", "1:20")]
}

test "a rise that's over the limit by a fraction of a millimeter is too high" {
  fine = "width=915 cross_slope=0%"
  expect link_faults("ramp", "{fine} slope=8% run=9500") == []
  expect link_faults("ramp", "{fine} slope=8% run=9501") == [:too_high(:rise, 761, 760)]
}

test "a slope is exempt as it's written too" {
  expect counted_rise(link("path", "slope=5% run=18001"), county_limits()) == 0
  expect counted_rise(link("path", "slope=5.01% run=18000"), county_limits()) == 902
  expect counted_rise(link("path", "slope=8%"), county_limits()) == 0
}

test "steps are one fault, whatever they measure" {
  expect link_faults("steps", each("", "width=2000 rise=0", "rise=5000")) == [:steps]
}

test "a gentle slope's rise counts unless the county exempts it" {
  var limits = county_limits()
  expect counted_rise(link("path", "rise=900 run=18000"), limits) == 0
  expect counted_rise(link("path", "rise=900 run=17999"), limits) == 900
  expect counted_rise(link("path", "rise=900"), limits) == 900
  limits.rise.exempt_up_to = none
  expect counted_rise(link("path", "rise=900 run=18000"), limits) == 900
}
