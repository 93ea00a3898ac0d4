// Numbers the bays that are close for lofting.
fn close_in(places: [F64]) -> List<Int> {
  found = Job.lofting.bays(places)
  List.filled_by(found.size, bay => bay).filter(bay => found[bay] is :close(_))
}

test close_in {
  [0.0, 24.0, 48.0, 53.0, 72.0, 96.0, 120.0]    => []
  [0.0, 24.0, 48.0, 52.0, 72.0, 96.0, 120.0]    => [2]
  [0.0, 1.0, 24.0, 47.0, 47.5, 48.0, 72.0]      => [0, 3, 4]
  [0.0, 3.0, 6.0, 12.0, 24.0, 48.0, 72.0, 96.0] => []
  [0.0, 12.0, 24.0, 144.0, 156.0, 168.0]        => []
}

test "in a bay of two feet, each job's points stop being close at its own gap" {
  (job, gap) = each(
    (Job.checking_stations, 12.0),
    (Job.springing_a_section, 8.0),
    (Job.forecasting_a_section, 6.0),
    (Job.lofting, 6.0),
    (Job.judging_by_an_end, 3.0),
  )

  expect job.is_close(gap - 0.0625, 24.0) and not job.is_close(gap, 24.0)
}
