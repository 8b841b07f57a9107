import ./helpers { usual_rig }

fn finding(check: Check, worst: F64, zone_count: Size) -> Finding {
  zones = List.filled_by(zone_count, i => Zone { first: 41 + i * 100, last: 61 + i * 100 })
  Finding { check, worst, worst_step: 50, zones }
}

test "a reading that only just fails doesn't look like its limit" {
  expect reading(finding(:slope, 30.01, 1), usual_rig()) == "30.1°"
  expect reading(finding(:slope, 29.99, 0), usual_rig()) == "30.0°"
  expect reading(finding(:hollow, 11.99, 1), usual_rig()) == "11.9 mm"
}

test "a reading that isn't a length is put in words" {
  expect reading(finding(:hollow, F64.infinity(), 0), usual_rig()) == "none"
  expect reading(finding(:peak, -2.0, 1), usual_rig()) == "crosses itself"
  expect reading(finding(:wall, -2.0, 1), usual_rig()) == "breaks through"
}

test "zones are rounded outward to whole degrees, and a long list is cut short" {
  expect warning(finding(:slope, 40.0, 1)) == "Would jam at 20°–31°"
  expect warning(finding(:wall, 1.0, 5))
    == "Too thin at 20°–31°, 70°–81°, 120°–131° and 2 more places"
  expect span(Zone { first: 220, last: 220 }) == "110°"
}
