// Why blaming outcomes is the same as blaming combinations.
part of bottlenecks

proof fn blame_by_outcome(today: Distribution, full: Int, item: Size?) {
  claim today.weight_that(outcome => blames(outcome, item))
    == weight_where(today.platform, one => is_blamed_on(one, today.platform, item))
  claim today.weight_that(outcome => outcome.throughput < full and blames(outcome, item))
    == weight_where(
      today.platform,
      one => one.flow(today.platform) < full and is_blamed_on(one, today.platform, item),
    )

  platform = today.platform
  distribution.flows_are_throughputs(platform)

  distribution.weight_by_outcome(
    today,
    outcome => blames(outcome, item),
    one => is_blamed_on(one, platform, item),
  )
  distribution.weight_by_outcome(
    today,
    outcome => outcome.throughput < full and blames(outcome, item),
    one => one.flow(platform) < full and is_blamed_on(one, platform, item),
  )
}
