// Has each due rewind use all of its effort and end this way, and returns their efforts.
fn rewinds(finding: rewind.Finding, combinations: Int, limit: Int) -> List<Int> {
  var pacer = Pacer.new(), efforts = List<Int>()
  pacer.set_limit(limit)
  for _ in 0..combinations {
    pacer.count_combination()
    var gauges = [pacer.eager_gauge()]
    effort = pacer.effort_due(gauges[0], :from_anyone) else continue
    pacer.record(edit gauges, :from_anyone, Report { finding, effort })
    efforts.push(effort)
  }

  efforts
}

test "rewinds that rule nothing out take about as long as the search, and no longer" {
  fair = initial_credit + 100_000 * beats_per_combination
  efforts = rewinds(each(:plausible, :gave_up), 100_000, 1 << 40)
  expect (efforts.sum(effort => effort + beats_per_rewind) - fair).abs() <= least_effort
}

test "even rewinds that pay off stop at the limit" {
  expect 0 < rewinds(:ruled_out, 1000, limit: 30_000).sum() <= initial_credit + 30_000
}

test "an exact rewind is due only once a quick one has misled the search" {
  var pacer = Pacer.new()
  pacer.set_limit(1 << 40)
  var gauges = [pacer.gauge(), pacer.gauge()]
  pacer.record(edit gauges, :from_anyone, Report { finding: :plausible, effort: 50_000 })
  expect Help.all.all(help => pacer.effort_due(gauges[0], help) is none)

  pacer.record_failure(gauges[1])
  expect pacer.effort_due(gauges[0], :from_anyone) is none
  expect pacer.effort_due(gauges[0], :from_earlier) is not none
}
