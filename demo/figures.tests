import server/scenarios { anonymous }

const all_100 = "count=100 p50=50 p99=99 p99.9=100 max=100"

// Sends the request that README.md shows.
fn take_figures() -> Text { anonymous().get("/figures").body }

test "a health check's HEAD request takes nothing" with scenarios {
  scenarios.run(main, () => {
    _ = anonymous().call("HEAD", "/figures", "")
    expect take_figures() == all_100
    expect take_figures() == "count=0"
  })
}
