test "a result that an earlier release saved keeps its dispute, and has no club to wait for" {
  (outcome, is_final) = (each(Outcome.all), each(true, false))
  upgraded = Report { outcome, by_id: "kim", is_final }
  expect Report.upgrade(ReportV1 { outcome, by_id: "kim", is_final }) == upgraded

  dispute = Dispute { by_id: "pat", reason: "No" }
  expect Report.upgrade(ReportV1 { outcome, by_id: "kim", is_final, dispute })
    == Report { ..upgraded, disputes: [dispute] }
}
