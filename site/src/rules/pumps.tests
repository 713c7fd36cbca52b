import ./control { Control }
import ./pavement { Pavement }

test "a pump is reported once, with the speed that it added to what coasting would have had" {
  bowl = Frozen.of(Pavement.laid(2000, place => 0.02 * (place.x - 15.0).powi(2), _ => 0.0))
  crouch = List.filled(120, Control { is_crouching: true })
  pumping = Run.replayed(bowl, crouch + List.filled(30, Control {}))
  coasting = Run.replayed(bowl, crouch + crouch)

  [pump] = pumps_between(pumping, 20, 150) else panic("there should be one pump")
  expect pump.tick == 130 and pump.gain > 0.05
  expect (pumping.poses[130].speed() - coasting.poses[130].speed() - pump.gain).abs() < 0.005
  expect pumps_between(coasting, 20, 150).is_empty()
}
