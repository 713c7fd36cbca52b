import ./control { Control }
import ./pavement { Pavement }

test "a pump is reported once, with the speed that it added to what coasting would have had" {
  bowl = Frozen.of(Pavement.laid(2000, place => 0.02 * (place.x - 15.0).powi(2), _ => 0.0))
  crouch = List.filled(120, Control { is_crouching: true })
  pumping = Run.replayed(bowl, crouch + List.filled(30, Control {}))
  coasting = Run.replayed(bowl, crouch + crouch)

  [pump] = pumps_between(pumping, 20, 150) else panic("there should be one pump")
  expect pump.tick == 130 and pump.gain > 0.05
  expect (pumping.poses[130].speed() - coasting.poses[130].speed() - pump.gain).abs() < 0.005
  expect pumps_between(coasting, 20, 150).is_empty()
}

test "a skater who crouches at a dead stop in a dip is told that they lost nothing" {
  dip = Pavement.laid(2000, place => 0.2 * max((place.x - 5.8).abs() - 0.6, 0.0), _ => 0.0)
  run = Run.replayed(Frozen.of(dip), List.filled(20, Control { is_crouching: true }))
  expect run.top_speed() == 0.0
  expect pumps_between(run, 0, 20) == [Pump { tick: 10, gain: 0.0 }]
}
