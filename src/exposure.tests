fn steady(strain: Strain) -> Hour { List.filled(60, strain) }

test "a later report can raise a minute's strain, but not lower it" {
  var exposure = Exposure()
  expect exposure.merge(100, steady(5)) == steady(5)
  expect exposure.merge(110, steady(0)) == moving_hour.advanced(steady(5), 0, 10)
  expect exposure.merge(110, steady(9)) == steady(9)
}

test "strain is forgotten once it has left the moving hour" {
  var exposure = Exposure()
  _ = exposure.merge(100, steady(5))
  expect exposure.merge(159, steady(0)).sum() == 5
  expect exposure.merge(160, steady(0)) == steady(0)
  expect exposure.strains.size == 60
}
