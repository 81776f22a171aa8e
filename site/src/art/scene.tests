test "each street has its own gag, and every gag ends with the hat in her mouth" {
  (street, is_upright) = (Street.all[each(0..3)], each(true, false))
  during = getaway(street, is_upright, 6.1)
  expect (during.tongue_tip is not none) == (street == :dry)
  expect (during.keeper_tilt < -80.0) == (street == :wet)
  expect (during.keeper_lift > 5.0) == (street == :tall)

  end = getaway(street, is_upright, getaway_seconds)
  expect (end.hat.x - end.pose.mouth().x).abs() + (end.hat.y - end.pose.mouth().y).abs() < 0.01
  expect end.hat_size == 0.0 and end.keeper_lift <= 1.0
}
